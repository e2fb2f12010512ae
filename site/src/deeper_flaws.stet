// The proof of what happens to the choice of a repair when some flaws turn out to be too deep. That
// only rules repairs out, so the best of them gets no better.
import ./cover { is_within }
import ./repair {
  Job, cost, crowded_grows, grinding_less_costs_less, has_required, has_same_limits, is_chosen,
  is_whole_groups, leaving_less_relieves, may_take, will_do, wins_tie,
}

pub spec fn has_deeper_flaws(job: Job, later: Job) -> Bool {
  has_same_limits(job, later)
    and later.earlier == job.earlier
    and later.tape_start == job.tape_start
    and later.findings.size == job.findings.size
    and every index, it in job.findings {
      other = later.findings[index]
      other.flaw.arc == it.flaw.arc
        and other.group == it.group
        and other.section == it.section
        and other.is_crowded == it.is_crowded
        and (other.is_unsound or not it.is_unsound)
    }
}

pub proof fn deeper_costs_no_less(job: Job, later: Job, first: List<Bool>, second: List<Bool>) {
  require has_deeper_flaws(job, later), is_chosen(job, first), will_do(later, second)
  claim cost(job, first) <= cost(later, second)

  narrowed_will_do(job, later, second, narrowed(job, second))
}

// The sections stay as they are if they already hold all that the deep flaws need.
pub proof fn sections_stay(job: Job, later: Job, first: List<Bool>, second: List<Bool>) {
  require has_deeper_flaws(job, later), is_chosen(job, first), is_chosen(later, second)
  require first.size == job.findings.size, holds_the_unsound(job, first, later)
  claim is_within(job.ground(first), later.ground(second))
  claim is_within(later.ground(second), job.ground(first))

  (narrow, wide) = (narrowed(job, second), widened(later, first))
  narrowed_will_do(job, later, second, narrow)
  widened_will_do(job, later, first, wide)
  widened_grinds_the_same(job, later, first, wide)
  grinding_less_costs_less(later, wide, job, first)
  tie_carries_over(job, later, first, second, narrow, wide)
  prove second == wide
}

spec fn holds_the_unsound(job: Job, taken: [Bool], later: Job) -> Bool {
  require later.ring() == job.ring(), taken.size == job.findings.size

  every it in later.findings {
    if it.is_unsound { job.ground(taken).has_all(it.section) }
  }
}

// The later repair, without the groups that there was no cause to take before.
spec fn narrowed(job: Job, taken: [Bool]) -> List<Bool> {
  require taken.size == job.findings.size

  range_list(0, taken.size).map(index => taken[index] and may_take(job, index))
}

// The first repair, with the groups that have to be taken now.
spec fn widened(later: Job, taken: [Bool]) -> List<Bool> {
  require taken.size == later.findings.size

  range_list(0, taken.size).map(index => taken[index] or is_with_unsound(later, index))
}

spec fn is_with_unsound(job: Job, flaw: Size) -> Bool {
  require flaw < job.findings.size

  any index, it in job.findings { it.is_unsound and job.are_grouped(flaw, index) }
}

proof fn narrowed_will_do(job: Job, later: Job, taken: [Bool], narrow: [Bool]) {
  require has_deeper_flaws(job, later), will_do(later, taken), narrow == narrowed(job, taken)
  claim will_do(job, narrow) and cost(job, narrow) <= cost(later, taken)

  same_groups(job, later)
  prove is_whole_groups(job, narrow)
  leaving_less_relieves(job, narrow, later, taken)
  grinding_less_costs_less(job, narrow, later, taken)
}

proof fn widened_will_do(job: Job, later: Job, taken: [Bool], wide: [Bool]) {
  require has_deeper_flaws(job, later), will_do(job, taken), wide == widened(later, taken)
  claim will_do(later, wide)

  same_groups(job, later)
  prove is_whole_groups(later, wide)
  prove has_required(later, wide)
  leaving_less_relieves(later, wide, job, taken)
}

proof fn widened_grinds_the_same(job: Job, later: Job, taken: [Bool], wide: [Bool]) {
  require has_deeper_flaws(job, later),
    taken.size == job.findings.size,
    wide == widened(later, taken)
  require holds_the_unsound(job, taken, later)
  claim is_within(job.ground(taken), later.ground(wide))
  claim is_within(later.ground(wide), job.ground(taken))

  prove every index, it in later.findings {
    if wide[index] and it.breach is not none { job.ground(taken).has_all(it.section) }
  }
}

// If another repair won the tie now, it would have won it before.
proof fn tie_carries_over(
  job: Job,
  later: Job,
  first: [Bool],
  second: [Bool],
  narrow: [Bool],
  wide: [Bool],
) {
  require has_deeper_flaws(job, later), is_whole_groups(job, first), is_whole_groups(later, second)
  require narrow == narrowed(job, second), wide == widened(later, first)
  claim if wins_tie(later, second, wide) { narrow != first and not wins_tie(job, first, narrow) }

  prove every index in 0..first.size {
    (if second[index] and not wide[index] { narrow[index] and not first[index] })
      and if first[index] and second[index] == wide[index] { narrow[index] }
  }
}

pub proof fn same_groups(job: Job, later: Job) {
  require has_deeper_flaws(job, later)
  claim later.may_spare() == job.may_spare()
  claim every a in 0..job.findings.size {
    every b in 0..job.findings.size { later.are_grouped(a, b) == job.are_grouped(a, b) }
  }

  crowded_grows(job, later, 0)
  crowded_grows(later, job, 0)
}
