// Finds the repair that's preferred, by trying every set of the crowded flaws' groups. There are up
// to 4096 of those, so each is measured by patches and not millimeter by millimeter.
import ./cover {
  Cover, length_in_both, lengths_add_up, tally, tally_counts_each_place_once, tally_grows,
}
import ./patchwork { Patchwork, is_picked_at, picked_length }
import ./repair {
  Cost, Job, cost, has_required, is_chosen, is_preferred, is_whole_groups, relieves, will_do,
  wins_tie,
}
import ./ring { Arc, Mm }
import ./stretch { loaded_stretch_has_a_flaw, peaks_at_a_flaw }

pub fn choose_repair(job: Job) -> List<Bool> {
  claim is_chosen(job, result)

  (required, crowded) = (job.required(), job.crowded())
  prove every other: List<Bool> {
    if will_do(job, other) { only_adds(job, required, crowded, other) }
  }

  // There's nothing to choose if every crowded flaw has to go, as under "Every flaw".
  if crowded.all(index => required[index]) { return required }

  best = Scales(job).best(required, crowded)

  // The search never comes back empty.
  prove best is not none by {
    everything = job.whole_groups(job.findings.map(it => it.breach is not none))
    taking_every_crowded_flaw_relieves(job, everything)
    prove will_do(job, everything)
  }

  best?.taken else panic("taking every crowded flaw will do")
}

data Weighed { taken: List<Bool>, cost: Cost }

fn Weighed.beats(self, other: Weighed, job: Job) -> Bool {
  proved require is_whole_groups(job, @taken), is_whole_groups(job, other.taken)
  claim result
    == (@cost < other.cost or (@cost == other.cost and wins_tie(job, @taken, other.taken)))
  claim if not result and @cost == other.cost {
    @taken == other.taken or wins_tie(job, other.taken, @taken)
  }

  if @cost != other.cost { return @cost < other.cost }
  var first: Size? = none
  for index, is_taken in @taken {
    invariant if first is some(it) { it < index and @taken[it] != other.taken[it] }
    invariant every done in 0..index {
      @taken[done] == other.taken[done]
        or (first is some(it) and job.along_tape(it) <= job.along_tape(done))
    }

    if is_taken == other.taken[index] { continue }
    if first is some(it) and job.along_tape(it) <= job.along_tape(index) { continue }
    first = index
  }

  // Flaws that start together are in one group, so the two repairs can't have one of them each.
  prove every a in 0..@taken.size {
    every b in 0..@taken.size {
      if job.along_tape(a) == job.along_tape(b) { job.are_grouped(a, b) }
    }
  }

  first is some(it) and @taken[it]
}

// What's worked out once, so that each repair is quick to weigh.
type Scales {
  job: Job,
  earlier_length: Mm,
  ground: Patchwork,
  ground_again: Patchwork,
  stretches: List<OverloadedStretch>,
}
  claim @earlier_length == @job.earlier.length()
  claim is_of_sections(@job, @ground)
    and every place in 0..@job.ring().girth { @ground.within.has(place) }
  claim is_of_sections(@job, @ground_again) and @ground_again.within == @job.earlier
  claim are_the_overloaded(@job, @stretches)

fn Scales.new(job: Job) -> Scales {
  claim result.job == job

  ring = job.ring()
  Scales {
    job,
    earlier_length: job.earlier.length(),
    ground: sections_on(job, Cover { ring, arcs: [Arc { start: 0, length: ring.girth }] }),
    ground_again: sections_on(job, job.earlier),
    stretches: overloaded_stretches(job),
  }
}

// The best repair that adds to `taken` only groups of the `undecided` flaws, if any will do.
fn Scales.best(self, taken: [Bool], undecided: [Size]) -> Weighed? {
  proved require is_whole_groups(@job, taken), has_required(@job, taken)
  proved require every index in undecided { index < taken.size and @job.findings[index].is_crowded }
  claim if result is some(it) { will_do(@job, it.taken) and it.cost == cost(@job, it.taken) }
  claim every other: List<Bool> {
    if will_do(@job, other) and only_adds(@job, taken, undecided, other) {
      is_no_worse(@job, result, other)
    }
  }

  flaw = undecided.first() else return @weigh(taken)
  without = @best(taken, undecided[1..])
  prove every other: List<Bool> {
    if will_do(@job, other) and only_adds(@job, taken, undecided, other) {
      only_adds(@job, taken, undecided[1..], other)
        or (not taken[flaw]
          and only_adds(@job, @job.with_group(taken, flaw), undecided[1..], other))
    }
  } by {
    takes_the_group_or_not(@job, taken, undecided, other)
  }

  if taken[flaw] { return without }
  better(@job, without, @best(@job.with_group(taken, flaw), undecided[1..]))
}

fn better(job: Job, take a: Weighed?, take b: Weighed?) -> Weighed? {
  proved require if a is some(it) {
    is_whole_groups(job, it.taken) and it.cost == cost(job, it.taken)
  }

  proved require if b is some(it) {
    is_whole_groups(job, it.taken) and it.cost == cost(job, it.taken)
  }

  claim result == a or result == b
  claim every other: List<Bool> {
    if is_no_worse(job, a, other) or is_no_worse(job, b, other) { is_no_worse(job, result, other) }
  }

  first = a else return b
  second = b else return a
  if first.beats(second, job) { a } else { b }
}

// It's none if the repair leaves a stretch overloaded.
fn Scales.weigh(self, taken: [Bool]) -> Weighed? {
  proved require is_whole_groups(@job, taken)
  claim (result is not none) == relieves(@job, taken)
  claim if result is some(it) { it.taken == taken and it.cost == cost(@job, taken) }

  if leaves_an_overload(@job, @stretches, taken) { return none }
  (length, again) = (length_ground(@job, @ground, taken), length_ground(@job, @ground_again, taken))
  proof lengths_add_up(@job.ground(taken), @job.earlier)
  excess = max(@earlier_length + length - again - @job.repair_allowance, 0)
  Weighed { taken, cost: Cost { excess, length, repaired_before: again } }
}

// The sections that a repair may take, where they lie on `within`.
fn sections_on(job: Job, within: Cover) -> Patchwork {
  require within.ring == job.ring()
  claim is_of_sections(job, result) and result.within == within

  indexes = List.filled_by(job.findings.size, index => Size(index))
  faulty = indexes.filter(index => job.findings[index].is_unsound) + job.crowded()
  Patchwork(Cover { ring: job.ring(), arcs: job.findings.map(it => it.section) }, faulty, within)
}

fn length_ground(job: Job, sections: Patchwork, taken: [Bool]) -> Int {
  proved require is_of_sections(job, sections), is_whole_groups(job, taken)
  claim result == length_in_both(job.ground(taken), sections.within)

  prove every place in 0..job.ring().girth {
    is_picked_at(sections.cover, sections.among, taken, place) == job.ground(taken).has(place)
  }

  sections.length(taken)
}

data OverloadedStretch { start: Mm, flaws: Patchwork }

// Only those that start at a flaw, since whichever flaws are left, the worst stretch is one of
// them.
fn overloaded_stretches(job: Job) -> List<OverloadedStretch> {
  claim are_the_overloaded(job, result)

  starts = job.crowded().map(index => job.findings[index].flaw.arc.start)
  overloaded = starts.filter(start => job.survey.loads[start] > job.stretch_allowance)
  var stretches = List<OverloadedStretch>()
  for index, start in overloaded {
    invariant stretches.size == index
    invariant every done, it in stretches {
      it.start == overloaded[done] and is_overloaded(job, it)
    }

    within = Cover { ring: job.ring(), arcs: [Arc { start, length: job.survey.length }] }
    stretches.push(OverloadedStretch {
      start,
      flaws: Patchwork(job.survey.flawed, job.crowded(), within),
    })
  }

  stretches
}

fn leaves_an_overload(job: Job, stretches: [OverloadedStretch], taken: [Bool]) -> Bool {
  proved require are_the_overloaded(job, stretches), is_whole_groups(job, taken)
  claim result == not relieves(job, taken)

  left = taken.map(it => not it)
  prove every it in stretches {
    picked_length(it.flaws, left) == tally(job.left(taken), it.start, job.survey.length)
  } by {
    measures_what_is_left(job, it, taken, left)
  }

  proof no_other_stretch_matters(job, stretches, taken)
  stretches.any(it => it.flaws.length(left) > job.stretch_allowance)
}

// `other` takes all that `taken` does, and beyond that only groups of the `undecided` flaws.
spec fn only_adds(job: Job, taken: [Bool], undecided: [Size], other: [Bool]) -> Bool {
  taken.size == job.findings.size and other.size == taken.size and every index in 0..taken.size {
    if taken[index] {
      other[index]
    } else {
      not other[index]
        or any flaw in undecided { flaw < taken.size and job.are_grouped(index, flaw) }
    }
  }
}

spec fn is_no_worse(job: Job, best: Weighed?, other: [Bool]) -> Bool {
  best is some(it)
    and it.taken.size == job.findings.size
    and other.size == job.findings.size
    and (other == it.taken or is_preferred(job, it.taken, other))
}

spec fn is_of_sections(job: Job, patchwork: Patchwork) -> Bool {
  patchwork.cover.ring == job.ring()
    and patchwork.cover.arcs.size == job.findings.size
    and (every index, it in job.findings { patchwork.cover.arcs[index] == it.section })
    and (every index in patchwork.among { job.findings[index].breach is not none })
    and every it in job.findings {
      if it.breach is not none {
        any index in patchwork.among { job.findings[index].flaw.arc == it.flaw.arc }
      }
    }
}

spec fn is_overloaded(job: Job, stretch: OverloadedStretch) -> Bool {
  stretch.start < job.ring().girth
    and job.survey.loads[stretch.start] > job.stretch_allowance
    and stretch.flaws.cover == job.survey.flawed
    and stretch.flaws.among == job.crowded()
    and stretch.flaws.within.arcs == [Arc { start: stretch.start, length: job.survey.length }]
}

spec fn are_the_overloaded(job: Job, stretches: [OverloadedStretch]) -> Bool {
  (every stretch in stretches { is_overloaded(job, stretch) }) and every it in job.findings {
    if job.survey.loads[it.flaw.arc.start] > job.stretch_allowance {
      any stretch in stretches { stretch.start == it.flaw.arc.start }
    }
  }
}

proof fn takes_the_group_or_not(job: Job, taken: [Bool], undecided: [Size], other: [Bool]) {
  require is_whole_groups(job, taken), is_whole_groups(job, other)
  require undecided.size > 0, undecided[0] < taken.size, only_adds(job, taken, undecided, other)

  spec (flaw, rest) = (undecided[0], undecided[1..])
  claim if taken[flaw] or not other[flaw] {
    only_adds(job, taken, rest, other)
  } else {
    only_adds(job, job.with_group(taken, flaw), rest, other)
  }
}

proof fn taking_every_crowded_flaw_relieves(job: Job, taken: [Bool]) {
  require is_whole_groups(job, taken), every index in job.crowded() { taken[index] }
  claim relieves(job, taken)

  prove every index, it in job.findings {
    if it.is_crowded { taken[index] }
  }

  prove every start in 0..job.ring().girth {
    tally(job.left(taken), start, job.survey.length) <= job.stretch_allowance
  } by {
    tally_grows(job.left(taken), job.survey.flawed, start, job.survey.length)
    loaded_stretch_has_a_flaw(job.left(taken), start, job.survey.length)
  }
}

// Every flaw in an overloaded stretch is crowded, so the patchwork misses none.
proof fn measures_what_is_left(job: Job, stretch: OverloadedStretch, taken: [Bool], left: [Bool]) {
  require is_overloaded(job, stretch), is_whole_groups(job, taken)
  require left.size == taken.size, every index, it in taken { left[index] == not it }
  claim picked_length(stretch.flaws, left)
    == tally(job.left(taken), stretch.start, job.survey.length)

  (ring, arc) = (job.ring(), Arc { start: stretch.start, length: job.survey.length })
  prove every it in job.findings {
    if ring.overlap(arc, it.flaw.arc) { it.is_crowded }
  }

  prove every place in 0..ring.girth {
    if ring.covers(arc, place) {
      is_picked_at(job.survey.flawed, job.crowded(), left, place) == job.left(taken).has(place)
    }
  }

  tally_counts_each_place_once(job.left(taken), arc.start, arc.length)
}

proof fn no_other_stretch_matters(job: Job, stretches: [OverloadedStretch], taken: [Bool]) {
  require are_the_overloaded(job, stretches), taken.size == job.findings.size

  spec (left, length, allowance) = (job.left(taken), job.survey.length, job.stretch_allowance)
  claim relieves(job, taken) == every it in stretches { tally(left, it.start, length) <= allowance }

  if every it in stretches { tally(left, it.start, length) <= allowance } {
    prove every arc in left.arcs { tally(left, arc.start, length) <= allowance } by {
      tally_grows(left, job.survey.flawed, arc.start, length)
    }

    prove every start in 0..job.ring().girth { tally(left, start, length) <= allowance } by {
      if left.arcs.size > 0 { peaks_at_a_flaw(left, length, start, allowance) }
    }
  }
}
