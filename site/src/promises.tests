// Compares the rules with the slow model in model.tests.
import random
import ./helpers { arc }
import ./model { Plain, Row, Weld, girth_of, places, plain_assessment }
import ./assessment { Verdict }
import ./fate { Fate, fates }
import ./joint { Depth, Diameter, Pipe, Reading, Wall }
import ./standard { Kind, Limits }

fn joint_of(weld: Weld) -> Joint {
  var joint = Joint().with_pipe(weld.pipe)
  for flaw in weld.flaws {
    joint.add_flaw(flaw.kind, flaw.arc)
    joint.set_depth(joint.flaws.size, flaw.depth)
  }

  for repair in weld.earlier { joint.add_earlier_repair(repair) }

  joint
}

// What the rules say, with every place read from the top of the pipe.
fn summary(joint: Joint, standard: Standard) -> Plain {
  found = Assessment(joint, standard)
  (girth, each_fate) = (joint.ring().girth, fates(found))
  ground = found.to_grind.runs().flat_map(run => places(girth, joint.zero + run.start, run.length))
  Plain {
    verdict: found.verdict,
    ground: ground.sorted(),
    repaired: found.repaired,
    worst: found.job.survey.worst()?.load else 0,
    worst_after: found.worst_after_repair().map(it => Int(it)),
    is_past_limit: found.is_too_crowded(),
    rows: List.filled_by(each_fate.size, index => Row {
      acts_as: found.job.findings[index].group.length,
      neighbors: found.neighbors(found.job.findings[index]),
      fate: each_fate[index],
    }),
  }
}

// Returns the answer that the two agree on.
fn compare(weld: Weld, shift: Int) -> Plain {
  plain = plain_assessment(weld)
  joint = joint_of(weld)
  expect summary(joint, weld.standard) == plain
  expect summary(joint.with_zero_moved(shift % girth_of(weld.pipe)), weld.standard) == plain

  // The flaws get other numbers in this order.
  reversed = Weld { ..weld, flaws: weld.flaws.reversed(), earlier: weld.earlier.reversed() }
  expect Plain { ..summary(joint_of(reversed), weld.standard), rows: plain.rows } == plain
  plain
}

fn sparing(weld: Weld) -> Weld {
  Weld { ..weld, standard: Standard { ..weld.standard, grind_out: :only_needed } }
}

data Drawn { kind: Kind, start: u8, length: u8, depth: u8? }

fn small_standard(gap: u8, stretch: u8, share: u8) -> Standard {
  Standard {
    merge_gap: gap % 12,
    fusion: Limits { longest: 6, any_depth_up_to: 2, deepest: 20 },
    slag: Limits { longest: 14, any_depth_up_to: 5, deepest: 50 },
    undercut: Limits { longest: 20, any_depth_up_to: 0, deepest: 30 },
    stretch: Int(stretch) + 1,
    stretch_allowance: 18,
    margin: 3,
    repair_share: 100 - share % 90,
  }
}

// The ring is 128 mm round. These inputs shrink to a small example if they fail.
test "the rules agree with the model, in either order and from any zero mark" (
  flaws: List<Drawn>,
  earlier: List<(u8, u8)>,
  gap: u8,
  stretch: u8,
  share: u8,
  shift: u8,
) {
  weld = Weld {
    pipe: Pipe { diameter: 40.7, wall: 5.0 },
    standard: small_standard(gap, stretch, share),
    flaws: List.filled_by(min(flaws.size, 8), index => Flaw {
      number: index + 1,
      kind: flaws[index].kind,
      arc: arc(flaws[index].start % 128, flaws[index].length % 12 + 1),
      depth: if flaws[index].depth is some(tenths) {
        :measured(Reading.units(tenths % 51))
      } else {
        :unknown
      },
    }),
    earlier: earlier[..min(earlier.size, 3)].map(
      ((start, length)) => arc(start % 128, length % 20 + 1)
    ),
  }

  _ = compare(weld, shift)
  _ = compare(sparing(weld), shift)
}

// Mostly up to `usual`, and now and then at one end of what's allowed.
fn draw(edit rng: random.Rng, usual: Int, least: Int, most: Int) -> Int {
  match rng.below(24) {
    0 => least
    1 => most
    else => min(least + rng.below(usual + 1), most)
  }
}

fn draw_limits(edit rng: random.Rng, girth: Int) -> Limits {
  Limits {
    longest: draw(edit rng, girth / 3, 0, 2000),
    any_depth_up_to: draw(edit rng, girth / 24, 0, 2000),
    deepest: draw(edit rng, 100, 0, 100),
  }
}

// The pipe and every limit vary, and lengths are in proportion to the ring so that they interact.
fn draw_weld(seed: Int, widest_tenths: Int) -> Weld {
  var rng = random.new(seed)
  diameter = draw(edit rng, widest_tenths - 200, 200, widest_tenths)
  wall = draw(edit rng, 190, 10, min((diameter - 1) / 2, 1000))
  pipe = Pipe { diameter: Diameter.units(diameter), wall: Wall.units(wall) }
  girth = girth_of(pipe)
  standard = Standard {
    merge_gap: draw(edit rng, girth / 12, 0, 2000),
    crack: draw_limits(edit rng, girth),
    fusion: draw_limits(edit rng, girth),
    penetration: draw_limits(edit rng, girth),
    slag: draw_limits(edit rng, girth),
    porosity: draw_limits(edit rng, girth),
    undercut: draw_limits(edit rng, girth),
    stretch: draw(edit rng, min(girth / 2, 300), 1, 2000),
    stretch_allowance: draw(edit rng, girth / 3, 0, 2000),
    margin: draw(edit rng, girth / 10, 0, 2000),
    repair_share: 100 - draw(edit rng, 75, 0, 100),
  }

  var flaws = List<Flaw>(), earlier = List<Arc>()
  for number in 1..=rng.below(9) {
    depth: Depth = match rng.below(4) {
      0 => :unknown
      1 => :unmeasurable
      else => :measured(Reading.units(draw(edit rng, wall / 2, 0, wall)))
    }

    length = if rng.below(60) == 0 { girth - rng.below(3) } else { 1 + rng.below(girth / 16) }
    flaws.push(Flaw {
      number,
      kind: Kind.all[rng.below(6)],
      arc: arc(rng.below(girth), length),
      depth,
    })
  }

  // There are only five starts, so that repairs often share one.
  for _ in 0..rng.below(4) {
    earlier.push(arc(girth - 1 - rng.below(5) * (girth / 5), draw(edit rng, girth / 6, 1, girth)))
  }

  Weld { pipe, standard, flaws, earlier }
}

test "the rules agree with the model on other pipes, under any standard" (seed: u32, shift: u16) {
  _ = compare(draw_weld(seed, 1000), shift)
  _ = compare(sparing(draw_weld(seed, 1000)), shift)
}

test "the rules agree with the model on pipes up to the widest" {
  set_time_limit(120s)
  for seed in 0..20 { _ = compare(draw_weld(seed, 30_000), seed * 997) }
}

// Agreement would mean little if nearly every weld that's drawn were cut out, or accepted.
test "the rules agree with the model on welds with every verdict, and flaws with every fate" {
  answers = List.filled_by(600, seed => compare(draw_weld(seed, 700), seed))
  verdicts: List<Verdict> = [
    :accept, :cut_out, :needs_depth, :repair(:forbidden), :repair(:length), :repair(:stretch),
    :repair(:depth),
  ]
  for verdict in verdicts { expect answers.count(it => it.verdict == verdict) >= 10 }

  each_fate: List<Fate> = [:awaits_depth, :goes_with_weld, :goes_with_repair, :passes]
  for it in each_fate {
    expect answers.count(answer => answer.rows.any(row => row.fate == it)) >= 10
  }
}

// Short flaws of a few lengths on a ring of 200 mm, so that many are crowded and repairs often tie.
fn draw_crowded_weld(seed: Int) -> Weld {
  var rng = random.new(seed)
  standard = Standard {
    merge_gap: rng.below(8),
    fusion: Limits { longest: 12, any_depth_up_to: 2, deepest: 20 },
    stretch: draw(edit rng, 150, 20, 2000),
    stretch_allowance: 4 + rng.below(16),
    grind_out: :only_needed,
    margin: rng.below(12),
    repair_share: 10 + rng.below(60),
  }

  var flaws = List<Flaw>()
  for number in 1..=2 + rng.below(15) {
    kind: Kind = if rng.below(30) == 0 { :crack } else { [Kind.fusion, :porosity][rng.below(2)] }
    depth = [Depth.unknown, :unmeasurable, :measured(1.0)][min(rng.below(6), 2)]
    is_repeat = number > 1 and rng.below(10) == 0
    place = if is_repeat { flaws[0].arc } else { arc(rng.below(200), 2 + rng.below(3)) }
    flaws.push(Flaw { number, kind, arc: place, depth })
  }

  earlier = List.filled_by(rng.below(4), _ => arc(rng.below(200), 1 + rng.below(30)))
  Weld { pipe: Pipe { diameter: 63.7, wall: 5.0 }, standard, flaws, earlier }
}

test "the rules agree with the model on the shortest repair, on each side of 12 crowded flaws" {
  set_time_limit(5m)
  answers = List.filled_by(300, seed => compare(draw_crowded_weld(seed), seed))
  verdicts: List<Verdict> = [
    :accept, :cut_out, :needs_depth, :repair(:forbidden), :repair(:stretch),
  ]
  for verdict in verdicts { expect answers.count(it => it.verdict == verdict) >= 10 }

  expect answers.count(it => it.is_past_limit) >= 10
  expect answers.count(it => it.rows.any(row => row.fate is :passes_after_repair)) >= 50
}

// Answers each question with the depth that the flaw really has.
fn interviewed(weld: Weld) -> Assessment {
  var joint = joint_of(Weld { ..weld, flaws: weld.flaws.map(it => Flaw { ..it, depth: :unknown }) })
  loop {
    found = Assessment(joint, weld.standard)
    number = found.question()?.flaw.number else return found
    depth = weld.flaws[number - 1].depth
    joint.set_depth(number, if depth is :unknown { :measured(0.5) } else { depth })
  }
}

test "neither the order of the flaws nor a repeat changes the final verdict, or a repair's sections" (
  seed: u32,
) {
  weld = draw_crowded_weld(seed)
  var rng = random.new(seed), shuffled = weld.flaws + [weld.flaws[seed % weld.flaws.size]]
  rng.shuffle(edit shuffled)
  first = interviewed(weld)
  for flaws in [weld.flaws.reversed(), shuffled] {
    second = interviewed(Weld { ..weld, flaws })
    expect first.verdict == second.verdict
    expect first.verdict is :cut_out or first.to_grind.runs() == second.to_grind.runs()
  }
}
