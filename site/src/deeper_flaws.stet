// The promises about depths: what can and can't change as the unknown ones are filled in. They come
// first, and the lemmas that prove them follow.
import ./assessment {
  Assessment, cost_is_as_reported, depth_matters, first_broken, taken_groups_are_ground_out,
}
import ./cover { is_within, same_cover_is_as_long }
import ./finding { Finding }
import ./repair {
  Job, cost, crowded_grows, grinding_less_costs_less, has_required, has_same_limits, is_chosen,
  is_whole_groups, leaving_less_relieves, may_take, will_do, wins_tie,
}

// `later` is the same joint under the same standard, with any of its unknown depths filled in.
pub spec fn fills_in_depths(found: Assessment, later: Assessment) -> Bool {
  later.standard == found.standard
    and later.joint.pipe == found.joint.pipe
    and later.joint.tape_start() == found.joint.tape_start()
    and later.joint.earlier_repairs == found.joint.earlier_repairs
    and later.joint.flaws.size == found.joint.flaws.size
    and every index, flaw in found.joint.flaws {
      other = later.joint.flaws[index]
      other.kind == flaw.kind
        and other.arc == flaw.arc
        and (flaw.depth is :unknown or other.depth == flaw.depth)
    }
}

// Once there's a verdict, no depth that wasn't asked for could change it, or the sections to grind.
pub proof fn unasked_depths_never_matter(found: Assessment, later: Assessment) {
  require fills_in_depths(found, later), found.verdict is not :needs_depth
  claim later.verdict == found.verdict
  claim if found.verdict is not :cut_out {
    every place in 0..found.joint.ring().girth {
      later.to_grind.has(place) == found.to_grind.has(place)
    }
  }

  claim found.verdict is :cut_out or later.to_grind.length() == found.to_grind.length()

  only_depths_differ(found, later)
  deeper_costs_no_less(found.job, later.job, found.taken, later.taken)
  cost_is_as_reported(found)
  cost_is_as_reported(later)
  if found.verdict is not :cut_out { a_repair_stands(found, later) }
}

// If a flaw that's asked about turns out to be too deep, there's more to grind out.
pub proof fn asked_depths_always_matter(found: Assessment, later: Assessment, index: Size) {
  require fills_in_depths(found, later), index < found.job.findings.size
  require depth_matters(found.job.findings[index], found.to_grind)
  require later.joint.flaws[index].depth is :unmeasurable
  claim any place in 0..found.joint.ring().girth {
    later.to_grind.has(place) and not found.to_grind.has(place)
  }

  only_depths_differ(found, later)
  prove later.job.findings[index].is_unsound
  taken_groups_are_ground_out(later, index)
}

// Unless the shortest repair is looked for, the same holds while there are still questions: a depth
// that isn't among them never will be, and couldn't add to the repairs, however the others turn
// out.
pub proof fn needless_depths_stay_needless(found: Assessment, later: Assessment, index: Size) {
  require fills_in_depths(found, later),
    found.verdict is :needs_depth,
    index < found.job.findings.size
  require not found.job.may_spare(), not found.questions().has(found.job.findings[index])
  claim not later.questions().has(later.job.findings[index])
  claim later.job.findings[index].breach is none
    or found.to_grind.has_all(later.job.findings[index].section)

  only_depths_differ(found, later)
  depths_change_no_grouping(found.job, later.job)
  prove every place in 0..found.joint.ring().girth {
    if found.to_grind.has(place) { later.to_grind.has(place) }
  }
}

// What every repair has to take is still taken, however the unknown depths turn out.
pub proof fn required_sections_never_move(found: Assessment, later: Assessment) {
  require fills_in_depths(found, later)
  claim is_within(found.job.ground(found.job.required()), later.to_grind)

  only_depths_differ(found, later)
  depths_change_no_grouping(found.job, later.job)
  prove every index, is_required in found.job.required() {
    if is_required { later.taken[index] }
  }
}

proof fn a_repair_stands(found: Assessment, later: Assessment) {
  require fills_in_depths(found, later), found.verdict is :accept | :repair(_)
  claim later.verdict == found.verdict and later.to_grind.length() == found.to_grind.length()
  claim is_within(found.to_grind, later.to_grind) and is_within(later.to_grind, found.to_grind)

  only_depths_differ(found, later)
  prove every it in found.job.findings {
    if it.is_unsound or it.awaits_depth { found.to_grind.has_all(it.section) }
  }

  sections_stay(found.job, later.job, found.taken, later.taken)
  same_cover_is_as_long(found.to_grind, later.to_grind)
  same_cover_is_as_long(found.all_repairs, later.all_repairs)
  prove every finding in later.job.findings { not depth_matters(finding, later.to_grind) }
  prove every finding in found.job.findings {
    if finding.awaits_depth {
      found.to_grind.has(finding.section.start) and first_broken(found.job.findings) is not none
    }
  }

  same_citation(found.job.findings, later.job.findings)
}

proof fn only_depths_differ(found: Assessment, later: Assessment) {
  require fills_in_depths(found, later)
  claim has_deeper_flaws(found.job, later.job)
  claim every index, finding in found.job.findings {
    other = later.job.findings[index]
    if finding.awaits_depth {
      other.breach == finding.breach or (finding.breach is none and other.breach == some(:depth))
    } else {
      other.breach == finding.breach
        and other.is_unsound == finding.is_unsound
        and not other.awaits_depth
    }
  }

  prove later.job.survey.flawed == found.job.survey.flawed
  prove later.job.survey == found.job.survey
}

// Depth is the last clause that a flaw can break, so it never displaces another.
proof fn same_citation(found: [Finding], later: [Finding]) {
  require later.size == found.size
  require every finding in found {
    finding.breach is none | some(:forbidden | :length | :stretch | :depth)
  }

  require every index, finding in found {
    later[index].breach == finding.breach
      or (finding.breach is none
        and later[index].breach == some(:depth)
        and first_broken(found) is not none)
  }

  claim first_broken(later) == first_broken(found)
}

// The rest is about the choice of a repair. Flaws that turn out to be too deep only rule repairs
// out, so the best of them gets no better.
spec fn has_deeper_flaws(job: Job, later: Job) -> Bool {
  has_same_limits(job, later)
    and later.earlier == job.earlier
    and later.tape_start == job.tape_start
    and later.findings.size == job.findings.size
    and every index, it in job.findings {
      other = later.findings[index]
      other.flaw.arc == it.flaw.arc
        and other.group == it.group
        and other.section == it.section
        and other.is_crowded == it.is_crowded
        and (other.is_unsound or not it.is_unsound)
    }
}

proof fn deeper_costs_no_less(job: Job, later: Job, first: List<Bool>, second: List<Bool>) {
  require has_deeper_flaws(job, later), is_chosen(job, first), will_do(later, second)
  claim cost(job, first) <= cost(later, second)

  narrowed_will_do(job, later, second, narrowed(job, second))
}

// The sections stay as they are if they already hold all that the deep flaws need.
proof fn sections_stay(job: Job, later: Job, first: List<Bool>, second: List<Bool>) {
  require has_deeper_flaws(job, later), is_chosen(job, first), is_chosen(later, second)
  require first.size == job.findings.size, holds_the_unsound(job, first, later)
  claim is_within(job.ground(first), later.ground(second))
  claim is_within(later.ground(second), job.ground(first))

  (narrow, wide) = (narrowed(job, second), widened(later, first))
  narrowed_will_do(job, later, second, narrow)
  widened_will_do(job, later, first, wide)
  widened_grinds_the_same(job, later, first, wide)
  grinding_less_costs_less(later, wide, job, first)
  tie_carries_over(job, later, first, second, narrow, wide)
  prove second == wide
}

spec fn holds_the_unsound(job: Job, taken: [Bool], later: Job) -> Bool {
  require later.ring() == job.ring(), taken.size == job.findings.size

  every it in later.findings {
    if it.is_unsound { job.ground(taken).has_all(it.section) }
  }
}

// The later repair, without the groups that there was no cause to take before.
spec fn narrowed(job: Job, taken: [Bool]) -> List<Bool> {
  require taken.size == job.findings.size

  range_list(0, taken.size).map(index => taken[index] and may_take(job, index))
}

// The first repair, with the groups that have to be taken now.
spec fn widened(later: Job, taken: [Bool]) -> List<Bool> {
  require taken.size == later.findings.size

  range_list(0, taken.size).map(index => taken[index] or is_with_unsound(later, index))
}

spec fn is_with_unsound(job: Job, flaw: Size) -> Bool {
  require flaw < job.findings.size

  any index, it in job.findings { it.is_unsound and job.are_grouped(flaw, index) }
}

proof fn narrowed_will_do(job: Job, later: Job, taken: [Bool], narrow: [Bool]) {
  require has_deeper_flaws(job, later), will_do(later, taken), narrow == narrowed(job, taken)
  claim will_do(job, narrow) and cost(job, narrow) <= cost(later, taken)

  depths_change_no_grouping(job, later)
  prove is_whole_groups(job, narrow)
  leaving_less_relieves(job, narrow, later, taken)
  grinding_less_costs_less(job, narrow, later, taken)
}

proof fn widened_will_do(job: Job, later: Job, taken: [Bool], wide: [Bool]) {
  require has_deeper_flaws(job, later), will_do(job, taken), wide == widened(later, taken)
  claim will_do(later, wide)

  depths_change_no_grouping(job, later)
  prove is_whole_groups(later, wide)
  prove has_required(later, wide)
  leaving_less_relieves(later, wide, job, taken)
}

proof fn widened_grinds_the_same(job: Job, later: Job, taken: [Bool], wide: [Bool]) {
  require has_deeper_flaws(job, later),
    taken.size == job.findings.size,
    wide == widened(later, taken)
  require holds_the_unsound(job, taken, later)
  claim is_within(job.ground(taken), later.ground(wide))
  claim is_within(later.ground(wide), job.ground(taken))

  prove every index, it in later.findings {
    if wide[index] and it.breach is not none { job.ground(taken).has_all(it.section) }
  }
}

// If another repair won the tie now, it would have won it before.
proof fn tie_carries_over(
  job: Job,
  later: Job,
  first: [Bool],
  second: [Bool],
  narrow: [Bool],
  wide: [Bool],
) {
  require has_deeper_flaws(job, later), is_whole_groups(job, first), is_whole_groups(later, second)
  require narrow == narrowed(job, second), wide == widened(later, first)
  claim if wins_tie(later, second, wide) { narrow != first and not wins_tie(job, first, narrow) }

  prove every index in 0..first.size {
    (if second[index] and not wide[index] { narrow[index] and not first[index] })
      and if first[index] and second[index] == wide[index] { narrow[index] }
  }
}

// Nor do they change whether the shortest repair is looked for.
proof fn depths_change_no_grouping(job: Job, later: Job) {
  require has_deeper_flaws(job, later)
  claim later.may_spare() == job.may_spare()
  claim every a in 0..job.findings.size {
    every b in 0..job.findings.size { later.are_grouped(a, b) == job.are_grouped(a, b) }
  }

  crowded_grows(job, later, 0)
  crowded_grows(later, job, 0)
}
