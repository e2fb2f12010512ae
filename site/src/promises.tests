// Compares the rules with a slow model that shares none of their code, and groups flaws in another
// way: pair by pair, and then by the widest gap that each group leaves.
import ./helpers { arc }
import ./assessment { Verdict }
import ./joint { Joint, Pipe, Reading }
import ./standard { Clause, Kind, Limits, Standard }

const girth = 128

data Drawn { kind: Kind, start: u8, length: u8, depth: u8? }

fn small_standard(gap: u8, stretch: u8, share: u8) -> Standard {
  Standard {
    merge_gap: gap % 12,
    fusion: Limits { longest: 6, any_depth_up_to: 2, deepest: 20 },
    slag: Limits { longest: 14, any_depth_up_to: 5, deepest: 50 },
    undercut: Limits { longest: 20, any_depth_up_to: 0, deepest: 30 },
    stretch: Int(stretch) + 1,
    stretch_allowance: 18,
    margin: 3,
    repair_share: 100 - share % 90,
  }
}

fn small_joint(flaws: [Drawn], earlier: [(u8, u8)]) -> Joint {
  var joint = Joint()
  joint.set_pipe(Pipe { diameter: 40.7, wall: 5.0 })
  for drawn in flaws[..min(flaws.size, 8)] {
    joint.add_flaw(drawn.kind, arc(drawn.start % 128, drawn.length % 12 + 1))
    if drawn.depth is some(tenths) {
      joint.set_depth(joint.flaws.size, :measured(Reading.units(tenths % 51)))
    }
  }

  for (start, length) in earlier[..min(earlier.size, 3)] {
    joint.add_earlier_repair(arc(start % 128, length % 20 + 1))
  }

  joint
}

fn places(start: Int, length: Int) -> List<Int> {
  List.filled_by(min(length, girth), step => (start + step).floor_mod(girth))
}

fn places_of(flaw: Flaw) -> List<Int> { places(flaw.arc.start, flaw.arc.length) }

fn plain_group(flaw: Flaw, flaws: [Flaw], gap: Int) -> (Int, Int) {
  var group = Set.of(places_of(flaw))
  for _ in flaws {
    for other in flaws {
      near = places(other.arc.start - gap - 1, other.arc.length + 2 * gap + 2)
      if near.any(place => group.has(place)) {
        for place in places_of(other) { group.add(place) }
      }
    }
  }

  members = places(0, girth).filter(place => group.has(place))
  gaps = List.filled_by(members.size, index => {
    next = members[(index + 1) % members.size]
    ((next - members[index] - 1).floor_mod(girth), next)
  })

  (widest, start) = gaps.max() else panic("a flaw has a length")
  if widest <= gap { (0, girth) } else { (start, girth - widest) }
}

data Plain { verdict: Verdict, ground: List<Int>, worst: Int }

fn plain_assessment(joint: Joint, standard: Standard) -> Plain {
  flawed = Set.of(joint.flaws.flat_map(places_of))
  stretches = List.filled_by(girth, start => places(start, standard.stretch))
  loads = stretches.map(stretch => stretch.count(place => flawed.has(place)))
  overloaded = places(0, girth).filter(start => loads[start] > standard.stretch_allowance)
  crowded = Set.of(overloaded.flat_map(start => stretches[start]))
  var ground = Set<Int>(), in_doubt = List<Int>(), clauses = List<Clause>()
  for flaw in joint.flaws {
    (start, length) = plain_group(flaw, joint.flaws, standard.merge_gap)
    section = places(start - standard.margin, length + 2 * standard.margin)
    limits = standard.limits(flaw.kind)
    before = clauses.size
    if limits.longest == 0 { clauses.push(:forbidden) }
    if length > limits.longest { clauses.push(:length) }
    if places_of(flaw).any(place => crowded.has(place)) { clauses.push(:stretch) }
    if length > limits.any_depth_up_to {
      if flaw.depth is :unknown { in_doubt.extend(section) }
      if flaw.depth is :measured(depth) and depth.units * 2 > limits.deepest {
        clauses.push(:depth)
      }
    }

    if clauses.size > before {
      for place in section { ground.add(place) }
    }
  }

  earlier = joint.earlier_repairs.flat_map(repair => places(repair.start, repair.length))
  repaired = places(0, girth).count(place => ground.has(place) or earlier.has(place))
  verdict: Verdict = if repaired * 100 > girth * standard.repair_share {
    :cut_out
  } else if in_doubt.any(place => not ground.has(place)) {
    :needs_depth
  } else if clauses.min_by(clause => clause.number()) is some(clause) {
    :repair(clause)
  } else {
    :accept
  }

  Plain {
    verdict,
    ground: places(0, girth).filter(place => ground.has(place)),
    worst: loads.max() else 0,
  }
}

fn summary(joint: Joint, standard: Standard) -> Plain {
  found = Assessment(joint, standard)
  ground = found.to_grind.runs().flat_map(run => places(run.start, run.length))
  Plain {
    verdict: found.verdict,
    ground: ground.sorted(),
    worst: found.survey.worst()?.load else 0,
  }
}

test "the rules agree with the model, in either order and from any zero mark" (
  flaws: List<Drawn>,
  earlier: List<(u8, u8)>,
  gap: u8,
  stretch: u8,
  share: u8,
  shift: u8,
) {
  standard = small_standard(gap, stretch, share)
  joint = small_joint(flaws, earlier)
  plain = plain_assessment(joint, standard)
  expect summary(joint, standard) == plain
  expect summary(small_joint(flaws[..min(flaws.size, 8)].reversed(), earlier), standard) == plain
  moved = summary(joint.with_zero_moved(shift % 128), standard)
  expect (moved.verdict, moved.worst) == (plain.verdict, plain.worst)
}
