// A slow model of the standard, which shares none of the rules' code. It reads plain lists and not
// a Joint, and groups flaws in another way: pair by pair, and then by the widest gap that's left.
import ./assessment { Verdict }
import ./fate { Fate }
import ./joint { Flaw, Pipe }
import ./ring { Arc }
import ./standard { Clause, Limits, Standard }

// `tape_start` is the reading of the mark that the flaws were measured from.
pub data Weld {
  pipe: Pipe,
  standard: Standard,
  flaws: List<Flaw>,
  earlier: List<Arc>,
  tape_start: Int = 0,
}

pub data Row { acts_as: Int, neighbors: List<Int>, fate: Fate }

pub data Plain {
  verdict: Verdict,
  ground: List<Int>,
  repaired: Int,
  worst: Int,
  worst_after: Int?,
  is_past_limit: Bool,
  rows: List<Row>,
}

pub fn girth_of(pipe: Pipe) -> Int {
  (F64(pipe.diameter.units) * 0.3141592653589793).round().to_int_clamped(0, 10_000)
}

pub fn places(girth: Int, start: Int, length: Int) -> List<Int> {
  List.filled_by(min(length, girth), step => (start + step).floor_mod(girth))
}

fn places_of(girth: Int, arc: Arc) -> List<Int> { places(girth, arc.start, arc.length) }

fn members_of(girth: Int, flaw: Flaw, flaws: [Flaw], gap: Int) -> List<Flaw> {
  var members: List<Flaw> = [flaw]
  loop {
    metal = Set.of(members.flat_map(member => places_of(girth, member.arc)))
    grown = flaws.filter(other => {
      near = places(girth, other.arc.start - gap - 1, other.arc.length + 2 * gap + 2)
      near.any(place => metal.has(place))
    })

    if grown.size == members.size { return grown }
    members = grown
  }
}

fn extent_of(girth: Int, members: [Flaw], gap: Int) -> (Int, Int) {
  metal = Set.of(members.flat_map(member => places_of(girth, member.arc)))
  flawed = places(girth, 0, girth).filter(place => metal.has(place))
  gaps = List.filled_by(flawed.size, index => {
    next = flawed[(index + 1) % flawed.size]
    ((next - flawed[index] - 1).floor_mod(girth), next)
  })

  (widest, start) = gaps.max() else panic("a flaw has a length")
  if widest <= gap { (0, girth) } else { (start, girth - widest) }
}

fn limits_for(standard: Standard, flaw: Flaw) -> Limits {
  match flaw.kind {
    :crack => standard.crack
    :fusion => standard.fusion
    :penetration => standard.penetration
    :slag => standard.slag
    :porosity => standard.porosity
    :undercut => standard.undercut
  }
}

// `in_doubt` means that the flaw would break clause 5 if it went right through the wall.
data Judged {
  flaw: Flaw,
  members: List<Flaw>,
  length: Int,
  section: List<Int>,
  broken: List<Clause>,
  in_doubt: Bool,
}

fn judge(weld: Weld, flaw: Flaw, crowded: Set<Int>) -> Judged {
  (girth, standard, wall) = (girth_of(weld.pipe), weld.standard, weld.pipe.wall.units)
  limits = limits_for(standard, flaw)
  members = members_of(girth, flaw, weld.flaws, standard.merge_gap)
  (start, length) = extent_of(girth, members, standard.merge_gap)
  depth = if flaw.depth is :measured(reading) { reading.units } else { wall }
  is_deep = length > limits.any_depth_up_to and depth * 100 > wall * limits.deepest

  var broken = List<Clause>()
  if limits.longest == 0 { broken.push(:forbidden) }
  if length > limits.longest { broken.push(:length) }
  if places_of(girth, flaw.arc).any(place => crowded.has(place)) { broken.push(:stretch) }
  if is_deep and flaw.depth is not :unknown { broken.push(:depth) }
  Judged {
    flaw,
    members,
    length,
    section: places(girth, start - standard.margin, length + 2 * standard.margin),
    broken,
    in_doubt: is_deep and flaw.depth is :unknown,
  }
}

fn worst_load(weld: Weld, flaws: [Flaw]) -> Int {
  girth = girth_of(weld.pipe)
  flawed = Set.of(flaws.flat_map(flaw => places_of(girth, flaw.arc)))
  var so_far: List<Int> = [0]
  for place in 0..2 * girth { so_far.push(so_far[place] + Int(flawed.has(place % girth))) }

  length = min(weld.standard.stretch, girth)
  List.filled_by(girth, start => so_far[start + length] - so_far[start]).max() else 0
}

// `numbers` has every flaw in the groups that it takes.
data Repair { numbers: List<Int>, ground: Set<Int>, again: Int, total: Int, worst_after: Int }

fn repair_of(weld: Weld, judged: [Judged], numbers: [Int]) -> Repair {
  girth = girth_of(weld.pipe)
  ground = Set.of(judged.filter(it => numbers.has(it.flaw.number)).flat_map(it => it.section))
  earlier = Set.of(weld.earlier.flat_map(repair => places_of(girth, repair)))
  ring = places(girth, 0, girth)
  Repair {
    numbers,
    ground,
    again: ring.count(place => ground.has(place) and earlier.has(place)),
    total: ring.count(place => ground.has(place) or earlier.has(place)),
    worst_after: worst_load(weld, weld.flaws.filter(flaw => not numbers.has(flaw.number))),
  }
}

fn in_groups_of(judged: [Judged]) -> List<Int> {
  judged.flat_map(it => it.members.map(member => member.number))
}

fn shortest_repair(weld: Weld, judged: [Judged]) -> Repair {
  required = in_groups_of(judged.filter(it => it.broken.any(clause => clause is not :stretch)))
  var choices: List<List<Int>> = [required]
  for it in judged.filter(it => it.broken.has(:stretch)) {
    lacking = choices.filter(numbers => not numbers.has(it.flaw.number))
    choices.append(lacking.map(numbers => numbers + in_groups_of([it])))
  }

  girth = girth_of(weld.pipe)
  allowed = girth * weld.standard.repair_share / 100
  along_tape = places(girth, weld.tape_start, girth)
    .flat_map(place => weld.flaws.filter(flaw => flaw.arc.start == place))
  will_do = choices
    .map(numbers => repair_of(weld, judged, numbers))
    .filter(it => it.worst_after <= weld.standard.stretch_allowance)
  will_do.min_by(it => {
    spared = along_tape.map(flaw => not it.numbers.has(flaw.number))
    (max(it.total - allowed, 0), it.ground.size, it.again, spared)
  }) else panic("taking every crowded flaw will do")
}

pub fn plain_assessment(weld: Weld) -> Plain {
  (girth, standard) = (girth_of(weld.pipe), weld.standard)
  ring = places(girth, 0, girth)
  flawed = Set.of(weld.flaws.flat_map(flaw => places_of(girth, flaw.arc)))
  var worst = 0, crowded = Set<Int>()
  for start in ring {
    stretch = places(girth, start, standard.stretch)
    load = stretch.count(place => flawed.has(place))
    worst = max(worst, load)
    if load > standard.stretch_allowance {
      for place in stretch { crowded.add(place) }
    }
  }

  judged = weld.flaws.map(flaw => judge(weld, flaw, crowded))
  is_sparing = standard.grind_out is :only_needed
  spots = Set.of(judged.filter(it => it.broken.has(:stretch)).map(it => it.flaw.arc))
  repair = if is_sparing and spots.size <= 12 {
    shortest_repair(weld, judged)
  } else {
    repair_of(weld, judged, in_groups_of(judged.filter(it => not it.broken.is_empty())))
  }

  (ground, repaired) = (repair.ground, repair.total)
  is_cut_out = repaired * 100 > girth * standard.repair_share
  rows = List.filled_by(judged.size, index => {
    (flaw, it) = (weld.flaws[index], judged[index])
    fate: Fate = if repair.numbers.has(flaw.number) and it.broken.first() is some(clause) {
      :rejected(clause)
    } else if is_cut_out {
      :goes_with_weld
    } else if it.in_doubt and it.section.any(place => not ground.has(place)) {
      :awaits_depth
    } else if places_of(girth, flaw.arc).all(place => ground.has(place)) {
      :goes_with_repair
    } else if it.broken.has(:stretch) {
      :passes_after_repair
    } else {
      :passes
    }

    numbers = it.members.map(member => member.number)
    Row { acts_as: it.length, neighbors: numbers.filter(number => number != flaw.number), fate }
  })

  verdict: Verdict = if is_cut_out {
    :cut_out
  } else if rows.any(row => row.fate is :awaits_depth) {
    :needs_depth
  } else if judged.flat_map(it => it.broken).min_by(clause => Int(clause)) is some(clause) {
    :repair(clause)
  } else {
    :accept
  }

  Plain {
    verdict,
    ground: ring.filter(place => ground.has(place)),
    repaired,
    worst,
    worst_after: if is_sparing and verdict is :repair(_) and worst > standard.stretch_allowance {
      repair.worst_after
    } else {
      none
    },
    is_past_limit: is_sparing and spots.size > 12,
    rows,
  }
}
