// The proof that two records of the same flaws, along the same tape, have the same repair, whatever
// their order and however often each is listed.
import ./assessment { Assessment, depth_matters }
import ./cover { is_within, same_cover_is_as_long }
import ./finding { Finding, is_too_deep }
import ./repair {
  Job, cost, crowded_grows, grinding_less_costs_less, has_same_limits, is_chosen, is_preferred,
  is_whole_groups, leaving_less_relieves, may_take, only_one_wins, will_do, wins_tie,
}
import ./ring { Arc }

// Only the readings on record and the tape count, and a depth only for which side of its limit it's
// on.
pub proof fn same_outcome(a: Assessment, b: Assessment) {
  require b.standard == a.standard, b.joint.pipe == a.joint.pipe
  require b.joint.tape_start() == a.joint.tape_start()
  require b.joint.earlier_repairs == a.joint.earlier_repairs,
    b.joint.flaws.size == a.joint.flaws.size
  require every index, flaw in a.joint.flaws {
    (other, limits) = (b.joint.flaws[index], a.standard.limits(flaw.kind))
    other.kind == flaw.kind
      and other.arc == flaw.arc
      and (other.depth is :unknown) == (flaw.depth is :unknown)
      and is_too_deep(other.depth, a.joint.pipe.wall, limits)
        == is_too_deep(flaw.depth, a.joint.pipe.wall, limits)
  }

  claim b.verdict == a.verdict and b.to_grind.length() == a.to_grind.length()
  claim every place in 0..a.joint.ring().girth { b.to_grind.has(place) == a.to_grind.has(place) }

  prove b.job.survey.flawed == a.job.survey.flawed
  prove b.job.survey == a.job.survey
  prove every index, finding in a.job.findings {
    b.job.findings[index] == Finding { ..finding, flaw: b.joint.flaws[index] }
  }

  prove has_twins_in(a.job, b.job) and has_twins_in(b.job, a.job)

  same_sections(a.job, b.job, a.taken, b.taken)
  same_sections(b.job, a.job, b.taken, a.taken)
  same_cover_is_as_long(a.to_grind, b.to_grind)
  same_cover_is_as_long(a.all_repairs, b.all_repairs)
  prove every index, finding in a.job.findings {
    depth_matters(finding, a.to_grind) == depth_matters(b.job.findings[index], b.to_grind)
  }
}

// They're judged alike, though their numbers may differ.
pub spec fn are_twins(a: Finding, b: Finding) -> Bool {
  b.flaw.arc == a.flaw.arc
    and b.group == a.group
    and b.section == a.section
    and b.is_crowded == a.is_crowded
    and b.is_unsound == a.is_unsound
}

pub spec fn has_twins_in(job: Job, other: Job) -> Bool {
  has_same_limits(job, other)
    and other.tape_start == job.tape_start
    and is_within(job.earlier, other.earlier)
    and every it in job.findings {
      any twin in other.findings { are_twins(it, twin) }
    }
}

// Each one's choice would do for the other, at the same cost, so neither can be preferred.
pub proof fn same_sections(a: Job, b: Job, first: List<Bool>, second: List<Bool>) {
  require has_twins_in(a, b), has_twins_in(b, a), is_chosen(a, first), is_chosen(b, second)
  claim is_within(a.ground(first), b.ground(second))

  prove will_do(a, first) and will_do(b, second)

  (first_in_b, second_in_a) = (carried(a, first, b), carried(b, second, a))
  will_do_alike(a, first, b, first_in_b)
  will_do_alike(b, second, a, second_in_a)
  costs_alike(a, first, b, first_in_b)
  costs_alike(a, second_in_a, b, second)
  ties_alike(b, second, first_in_b, a, second_in_a, first)
  prove second_in_a == first or is_preferred(a, first, second_in_a)
  prove first_in_b == second or is_preferred(b, second, first_in_b)

  // If they differed, each would have to win the tie.
  only_one_wins(a, first, second_in_a)
  grinds_alike(a, first, b, second)
}

// The same repair, for the flaws as the other record lists them.
spec fn carried(job: Job, taken: [Bool], other: Job) -> List<Bool> {
  other.findings.map(twin => takes(job, taken, twin.flaw.arc))
}

spec fn takes(job: Job, taken: [Bool], arc: Arc) -> Bool {
  taken.size == job.findings.size
    and any index, it in job.findings { taken[index] and it.flaw.arc == arc }
}

// The two repairs take or leave alike any flaws that have the same position and length.
spec fn agree(job: Job, taken: [Bool], other: Job, other_taken: [Bool]) -> Bool {
  taken.size == job.findings.size
    and other_taken.size == other.findings.size
    and every index, it in job.findings {
      every at, twin in other.findings {
        if twin.flaw.arc == it.flaw.arc { other_taken[at] == taken[index] }
      }
    }
}

proof fn will_do_alike(job: Job, taken: [Bool], other: Job, other_taken: [Bool]) {
  require has_twins_in(job, other), has_twins_in(other, job)
  require will_do(job, taken), agree(job, taken, other, other_taken)
  claim will_do(other, other_taken)

  // As many flaws are crowded in each, so they're on the same side of the limit.
  crowded_grows(job, other, 0)
  crowded_grows(other, job, 0)
  leaving_less_relieves(other, other_taken, job, taken)
}

proof fn grinds_alike(job: Job, taken: [Bool], other: Job, other_taken: [Bool]) {
  require has_twins_in(job, other), agree(job, taken, other, other_taken)
  claim is_within(job.ground(taken), other.ground(other_taken))
}

proof fn costs_alike(job: Job, taken: [Bool], other: Job, other_taken: [Bool]) {
  require has_twins_in(job, other), has_twins_in(other, job), agree(job, taken, other, other_taken)
  claim cost(other, other_taken) == cost(job, taken)

  // Each grinds no more than the other, and so costs no more.
  grinds_alike(job, taken, other, other_taken)
  grinds_alike(other, other_taken, job, taken)
  grinding_less_costs_less(job, taken, other, other_taken)
  grinding_less_costs_less(other, other_taken, job, taken)  // And the other way round.
}

proof fn ties_alike(job: Job, a: [Bool], b: [Bool], other: Job, other_a: [Bool], other_b: [Bool]) {
  require has_twins_in(job, other), has_twins_in(other, job)
  require agree(job, a, other, other_a), agree(job, b, other, other_b)
  claim if wins_tie(job, a, b) { wins_tie(other, other_a, other_b) }
}
