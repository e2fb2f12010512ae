// Which repairs will do, and which of them is preferred. A repair is a list that says of each flaw,
// in the order of the record, whether its group is taken.
import ./cover { Cover, is_within, length_in_both, length_in_either, tally, tally_grows }
import ./finding { Finding, examine }
import ./joint { Joint, max_entries }
import ./ring { Arc, Mm, Ring }
import ./standard { GrindOut, Standard }
import ./stretch { Survey }

// With more crowded flaws than this, the shortest repair isn't looked for.
pub const max_crowded = 12

// All that the choice of a repair hangs on.
pub type Job {
  pub readonly survey: Survey,
  pub readonly findings: List<Finding>,
  pub readonly earlier: Cover,
  pub readonly grind_out: GrindOut,
  pub readonly stretch_allowance: Mm,
  // The most that may be repaired, now and earlier, in whole millimeters.
  pub readonly repair_allowance: Mm,
  pub readonly tape_start: Mm,
}
  claim @tape_start < @survey.flawed.ring.girth
  claim @earlier.ring == @survey.flawed.ring and @findings.size == @survey.flawed.arcs.size
  claim @findings.size <= max_entries and @earlier.arcs.size <= max_entries
  claim every index, it in @findings {
    it.flaw.arc == @survey.flawed.arcs[index] and @survey.flawed.ring.holds(it.section)
  }
  claim every it in @findings {
    it.is_crowded == @survey.crowds(it.flaw.arc, @stretch_allowance)
  }
  claim every it in @findings { (it.breach is not none) == (it.is_crowded or it.is_unsound) }
  claim every a in @findings {
    every b in @findings {
      if a.flaw.arc.start == b.flaw.arc.start { a.group == b.group }
    }
  }
  claim every a in @findings {
    every b in @findings {
      if a.group == b.group { a.section == b.section }
    }
  }
  claim every it in @findings { it.group.length <= it.section.length }

// It will do, and it's preferred to every other repair that will.
pub spec fn is_chosen(job: Job, taken: [Bool]) -> Bool {
  opaque

  will_do(job, taken) and every other: List<Bool> {
    if will_do(job, other) { other == taken or is_preferred(job, taken, other) }
  }
}

pub spec fn will_do(job: Job, taken: [Bool]) -> Bool {
  is_whole_groups(job, taken) and has_required(job, taken) and relieves(job, taken)
}

// Each group is taken whole or not at all, and only if one of its flaws is unsound or crowded.
pub spec fn is_whole_groups(job: Job, taken: [Bool]) -> Bool {
  taken.size == job.findings.size
    and (every a in 0..taken.size {
      every b in 0..taken.size {
        if job.are_grouped(a, b) { taken[a] == taken[b] }
      }
    })
    and every index in 0..taken.size {
      if taken[index] { may_take(job, index) }
    }
}

pub spec fn may_take(job: Job, flaw: Size) -> Bool {
  require flaw < job.findings.size

  any index, it in job.findings { it.breach is not none and job.are_grouped(flaw, index) }
}

pub spec fn has_required(job: Job, taken: [Bool]) -> Bool {
  taken.size == job.findings.size and every index, it in job.findings {
    if it.is_unsound or (it.is_crowded and not job.may_spare()) { taken[index] }
  }
}

pub spec fn relieves(job: Job, taken: [Bool]) -> Bool {
  opaque

  taken.size == job.findings.size and every start in 0..job.ring().girth {
    tally(job.left(taken), start, job.survey.length) <= job.stretch_allowance
  }
}

pub spec fn is_preferred(job: Job, a: [Bool], b: [Bool]) -> Bool {
  require a.size == job.findings.size, b.size == job.findings.size

  cost(job, a) < cost(job, b) or (cost(job, a) == cost(job, b) and wins_tie(job, a, b))
}

// How far a repair is over the share, its length, and how much of that was repaired before. Costs
// are compared in that order.
pub data Cost { excess: Int, length: Int, repaired_before: Int }
Cost is Ordered

pub spec fn cost(job: Job, taken: [Bool]) -> Cost {
  opaque

  require taken.size == job.findings.size

  ground = job.ground(taken)
  excess = max(length_in_either(ground, job.earlier) - job.repair_allowance, 0)
  Cost { excess, length: ground.length(), repaired_before: length_in_both(ground, job.earlier) }
}

// Of the flaws that only one of them takes, `a` has the one that comes first along the tape.
pub spec fn wins_tie(job: Job, a: [Bool], b: [Bool]) -> Bool {
  a.size == job.findings.size and b.size == a.size and any first in 0..a.size {
    a[first] and not b[first] and every index in 0..a.size {
      if b[index] and not a[index] { job.along_tape(first) < job.along_tape(index) }
    }
  }
}

pub fn Job.new(joint: Joint, standard: Standard) -> Job {
  claim result.survey.flawed == joint.flawed() and result.earlier == joint.repaired_earlier()
  claim result.survey.length == min(standard.stretch, joint.ring().girth)
  claim every index, flaw in joint.flaws {
    result.findings[index] == examine(flaw, result.survey, joint.pipe.wall, standard)
  }

  survey = Survey(joint.flawed(), standard.stretch)
  findings = joint.flaws.map(flaw => examine(flaw, survey, joint.pipe.wall, standard))
  Job {
    survey,
    findings,
    earlier: joint.repaired_earlier(),
    grind_out: standard.grind_out,
    stretch_allowance: standard.stretch_allowance,
    repair_allowance: joint.ring().girth * standard.repair_share / 100,
    tape_start: joint.tape_start(),
  }
}

pub fn Job.ring(self) -> Ring { @survey.flawed.ring }

// How far along the inspector's tape a flaw starts.
pub fn Job.along_tape(self, flaw: Size) -> Mm {
  require flaw < @findings.size

  @ring().distance(@tape_start, @findings[flaw].flaw.arc.start)
}

// The indexes of the crowded flaws. One stands for all that have its position and length.
pub fn Job.crowded(self) -> List<Size> {
  claim every index in result { index < @findings.size and @findings[index].is_crowded }
  claim every finding in @findings {
    if finding.is_crowded {
      any index in result { @findings[index].flaw.arc == finding.flaw.arc }
    }
  }

  claim every later in 0..result.size {
    every earlier in 0..later {
      @findings[result[earlier]].flaw.arc != @findings[result[later]].flaw.arc
    }
  }

  var found = List<Size>()
  for index, finding in @findings {
    if finding.is_crowded and not found.any(it => @findings[it].flaw.arc == finding.flaw.arc) {
      found.push(index)
    }
  }

  found
}

pub fn Job.may_spare(self) -> Bool {
  @grind_out is :only_needed and @crowded().size <= max_crowded
}

// A group that goes all the way round starts at whichever flaw it was found from.
pub fn Job.are_grouped(self, a: Size, b: Size) -> Bool {
  require a < @findings.size, b < @findings.size

  (first, second, girth) = (@findings[a].group, @findings[b].group, @ring().girth)
  first == second or (first.length == girth and second.length == girth)
}

// The groups that every repair takes.
pub fn Job.required(self) -> List<Bool> {
  claim is_whole_groups(self, result) and has_required(self, result)
  claim every flaw, is_taken in result {
    is_taken == any index, it in @findings {
      (it.is_unsound or (it.is_crowded and not @may_spare())) and @are_grouped(flaw, index)
    }
  }

  may_spare = @may_spare()
  @whole_groups(@findings.map(it => it.is_unsound or (it.is_crowded and not may_spare)))
}

// The repair that takes the groups of some flaws, and no others.
pub fn Job.whole_groups(self, flaws: [Bool]) -> List<Bool> {
  require flaws.size == @findings.size
  claim result.size == flaws.size
  claim every flaw, is_taken in result {
    is_taken == any index in 0..flaws.size { flaws[index] and @are_grouped(flaw, index) }
  }

  var taken = List.filled(flaws.size, false)
  for index, is_picked in flaws {
    if is_picked { taken = @with_group(taken, index) }
  }

  taken
}

pub fn Job.with_group(self, taken: [Bool], flaw: Size) -> List<Bool> {
  require taken.size == @findings.size, flaw < @findings.size
  claim if is_whole_groups(self, taken) and @findings[flaw].is_crowded {
    is_whole_groups(self, result)
  }

  List.filled_by(taken.size, index => taken[index] or @are_grouped(index, flaw))
}

// The metal that a repair grinds out.
pub fn Job.ground(self, taken: [Bool]) -> Cover {
  require taken.size == @findings.size
  claim never panics
  claim result.ring == @ring() and result.arcs.size <= max_entries
  claim every place in 0..@ring().girth {
    result.has(place) == any index, it in @findings {
      taken[index] and it.breach is not none and @ring().covers(it.section, place)
    }
  }

  var arcs = List<Arc>()
  for index, finding in @findings {
    invariant every arc: Arc {
      arcs.has(arc) == any done in 0..index {
        taken[done] and @findings[done].breach is not none and @findings[done].section == arc
      }
    }

    if taken[index] and finding.breach is not none { arcs.push(finding.section) }
  }

  Cover { ring: @ring(), arcs }
}

// The flaws of the other groups. They count in full, even where they lie in a margin.
pub fn Job.left(self, taken: [Bool]) -> Cover {
  require taken.size == @findings.size
  claim never panics
  claim result.ring == @ring()
  claim every arc in result.arcs {
    any it in @findings { it.flaw.arc == arc }
  }

  claim every place in 0..@ring().girth {
    result.has(place)
      == any index, it in @findings { not taken[index] and @ring().covers(it.flaw.arc, place) }
  }

  var arcs = List<Arc>()
  for index, finding in @findings {
    invariant every arc: Arc {
      arcs.has(arc) == any done in 0..index { not taken[done] and @findings[done].flaw.arc == arc }
    }

    if not taken[index] { arcs.push(finding.flaw.arc) }
  }

  Cover { ring: @ring(), arcs }
}

pub spec fn has_same_limits(a: Job, b: Job) -> Bool {
  b.ring() == a.ring()
    and b.survey.length == a.survey.length
    and b.grind_out == a.grind_out
    and b.stretch_allowance == a.stretch_allowance
    and b.repair_allowance == a.repair_allowance
}

pub proof fn only_one_wins(job: Job, a: [Bool], b: [Bool]) {
  claim not (wins_tie(job, a, b) and wins_tie(job, b, a))
}

// `more` is read from a zero mark that's `shift` further on.
pub proof fn crowded_grows(less: Job, more: Job, shift: Mm) {
  spec ring = less.ring()

  require shift < ring.girth
  require every it in less.findings {
    if it.is_crowded {
      any other in more.findings {
        other.is_crowded and other.flaw.arc == ring.reread(it.flaw.arc, shift)
      }
    }
  }

  claim less.crowded().size <= more.crowded().size

  pigeonhole(
    less.crowded().map(index => ring.reread(less.findings[index].flaw.arc, shift)),
    arc => arc,
    more.crowded().map(index => more.findings[index].flaw.arc),
  )
}

// A repair relieves every stretch if another does, and that one leaves all the crowded flaws that
// it leaves. The two may be for different welds.
pub proof fn leaving_less_relieves(job: Job, taken: [Bool], other: Job, other_taken: [Bool]) {
  require has_same_limits(job, other), taken.size == job.findings.size, relieves(other, other_taken)
  require every index, it in job.findings {
    if it.is_crowded and not taken[index] {
      any at, twin in other.findings { twin.flaw.arc == it.flaw.arc and not other_taken[at] }
    }
  }

  claim relieves(job, taken)

  (ring, left, length) = (job.ring(), job.left(taken), job.survey.length)
  prove every start in 0..ring.girth { tally(left, start, length) <= job.stretch_allowance } by {
    tally_grows(left, job.survey.flawed, start, length)
    if tally(job.survey.flawed, start, length) > job.stretch_allowance {
      prove every it in job.findings {
        if ring.overlap(Arc { start, length }, it.flaw.arc) { it.is_crowded }
      }

      tally_grows(left, other.left(other_taken), start, length)
    }
  }
}

pub proof fn grinding_less_costs_less(job: Job, taken: [Bool], other: Job, other_taken: [Bool]) {
  require has_same_limits(job, other), is_within(job.earlier, other.earlier)
  require taken.size == job.findings.size, other_taken.size == other.findings.size
  require is_within(job.ground(taken), other.ground(other_taken))

  spec (less, more) = (cost(job, taken), cost(other, other_taken))
  claim less.excess <= more.excess and less.length <= more.length
  claim less.repaired_before <= more.repaired_before
}
