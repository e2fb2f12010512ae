// The harm that no standard may do: finding more wrong with a weld never makes it look better. It
// follows that neither the order of the record nor an entry that's made twice changes the verdict.
import ./assessment { Assessment, cost_is_as_reported, depth_matters, first_broken }
import ./cover { Cover, is_run, is_within, tally, tally_grows }
import ./deeper_flaws { fills_in_depths, unasked_depths_never_matter }
import ./finding { Finding }
import ./groups { group_of, with_gaps }
import ./joint { Flaw }
import ./repair {
  Job, cost, crowded_grows, grinding_less_costs_less, has_required, has_same_limits, is_chosen,
  is_whole_groups, leaving_less_relieves, will_do,
}
import ./ring { Arc, Mm, Ring }
import ./same_flaws { are_twins, has_twins_in, same_sections }
import ./stretch { Survey }

// Everything in the first record is in the second too, under any number and in any order.
spec fn records_no_less(less: Assessment, more: Assessment) -> Bool {
  more.standard == less.standard
    and more.joint.pipe == less.joint.pipe
    and (every arc in less.joint.earlier_repairs { more.joint.earlier_repairs.has(arc) })
    and every flaw in less.joint.flaws {
      any other in more.joint.flaws { is_same_flaw(flaw, other) }
    }
}

spec fn is_same_flaw(a: Flaw, b: Flaw) -> Bool {
  a.kind == b.kind and a.arc == b.arc and a.depth == b.depth
}

pub proof fn more_flaws_never_help(less: Assessment, more: Assessment) {
  require records_no_less(less, more)
  claim if less.verdict is :cut_out { more.verdict is :cut_out }
  claim if more.verdict is :accept { less.verdict is :accept }
  claim more.verdict is :cut_out or less.to_grind.length() <= more.to_grind.length()

  // The sections can only move where the shortest repair is looked for.
  claim if not more.job.may_spare() {
    is_within(less.to_grind, more.to_grind) and less.repaired <= more.repaired
  }

  findings_are_no_better(less, more)
  prove is_within(less.job.earlier, more.job.earlier)
  costs_no_less(less.job, more.job, less.taken, more.taken)
  cost_is_as_reported(less)
  cost_is_as_reported(more)
  if not more.job.may_spare() {
    grinds_no_less(less, more)
    repairs_no_less(less, more)
  }
}

// Flaw numbers decide which depths are asked for. `a` and `b` are two finished interviews, and with
// all their depths filled in they'd have the same record, in any order.
pub proof fn numbers_never_change_the_final_verdict(
  a: Assessment,
  b: Assessment,
  full_a: Assessment,
  full_b: Assessment,
) {
  require a.verdict is not :needs_depth, fills_in_depths(a, full_a)
  require b.verdict is not :needs_depth, fills_in_depths(b, full_b)
  require records_no_less(full_a, full_b), records_no_less(full_b, full_a)
  claim b.verdict == a.verdict
  claim a.verdict is :cut_out or b.to_grind.length() == a.to_grind.length()
  claim if a.verdict is not :cut_out and b.joint.tape_start() == a.joint.tape_start() {
    every place in 0..a.joint.ring().girth { b.to_grind.has(place) == a.to_grind.has(place) }
  }

  unasked_depths_never_matter(a, full_a)
  unasked_depths_never_matter(b, full_b)
  the_tape_only_decides_ties(full_a, full_b)
  if b.joint.tape_start() == a.joint.tape_start() {
    order_and_repeats_change_nothing(full_a, full_b)
  }
}

// The two records have the same flaws, but their tapes may start anywhere.
pub proof fn the_tape_only_decides_ties(a: Assessment, b: Assessment) {
  require records_no_less(a, b), records_no_less(b, a)
  require a.verdict is not :needs_depth, b.verdict is not :needs_depth
  claim b.verdict == a.verdict and b.to_grind.length() == a.to_grind.length()

  more_flaws_never_help(a, b)
  more_flaws_never_help(b, a)
  findings_are_no_better(a, b)
  findings_are_no_better(b, a)
  costs_no_less(a.job, b.job, a.taken, b.taken)
  costs_no_less(b.job, a.job, b.taken, a.taken)
  cost_is_as_reported(a)
  cost_is_as_reported(b)
}

// Where every crowded flaw is taken, there's no tie to decide, so even the tapes may differ.
pub proof fn order_and_repeats_change_nothing(a: Assessment, b: Assessment) {
  require records_no_less(a, b), records_no_less(b, a)
  require b.joint.tape_start() == a.joint.tape_start() or not a.job.may_spare()

  // The verdict includes its clause.
  claim b.verdict == a.verdict and b.repaired == a.repaired
  claim every place in 0..a.joint.ring().girth { b.to_grind.has(place) == a.to_grind.has(place) }

  // Each record is no better than the other, so they're alike.
  more_flaws_never_help(a, b)
  more_flaws_never_help(b, a)
  findings_are_no_better(a, b)
  findings_are_no_better(b, a)
  crowded_grows(a.job, b.job, 0)
  if b.joint.tape_start() == a.joint.tape_start() {
    findings_have_twins(a, b)
    findings_have_twins(b, a)
    same_sections(a.job, b.job, a.taken, b.taken)
    same_sections(b.job, a.job, b.taken, a.taken)
  }

  repairs_no_less(a, b)
  repairs_no_less(b, a)
  asks_no_less(a, b)
  asks_no_less(b, a)
}

proof fn findings_have_twins(a: Assessment, b: Assessment) {
  require records_no_less(a, b), records_no_less(b, a), b.joint.tape_start() == a.joint.tape_start()
  claim has_twins_in(a.job, b.job)

  prove is_within(a.job.earlier, b.job.earlier)
  prove every index in 0..a.job.findings.size {
    any twin in b.job.findings { are_twins(a.job.findings[index], twin) }
  } by {
    if b.joint.flaws.find_where(it => is_same_flaw(a.joint.flaws[index], it)) is some(other) {
      finding_has_a_twin(a, b, index, other)
    }
  }
}

proof fn finding_has_a_twin(a: Assessment, b: Assessment, index: Size, other: Size) {
  require records_no_less(a, b), records_no_less(b, a)
  require index < a.job.findings.size, other < b.job.findings.size
  require is_same_flaw(a.joint.flaws[index], b.joint.flaws[other])
  claim are_twins(a.job.findings[index], b.job.findings[other])

  finding_is_no_better(a, b, index, other)
  finding_is_no_better(b, a, other, index)
  order_changes_no_group(
    a.job.survey.flawed,
    b.job.survey.flawed,
    a.standard.merge_gap,
    a.joint.flaws[index].arc,
  )
}

proof fn order_changes_no_group(a: Cover, b: Cover, gap: Mm, flaw: Arc) {
  require b.ring == a.ring, a.arcs.has(flaw)
  require every arc: Arc { a.arcs.has(arc) == b.arcs.has(arc) }
  claim group_of(b, gap, flaw) == group_of(a, gap, flaw)

  group_grows(a, b, gap, flaw)
  group_grows(b, a, gap, flaw)
}

spec fn is_no_better(ring: Ring, less: Finding, more: Finding) -> Bool {
  ring.holds(less.section)
    and ring.holds(more.section)
    and ring.contains(more.section, less.section)
    and more.flaw.arc == less.flaw.arc
    and (if less.is_crowded { more.is_crowded })
    and (if less.is_unsound { more.is_unsound })
    and (if less.breach is some(clause) {
      more.breach is some(other) and Int(other) <= Int(clause)
    })
    and if less.awaits_depth { more.awaits_depth or more.is_unsound }
}

spec fn are_no_better(less: Assessment, more: Assessment) -> Bool {
  more.joint.ring() == less.joint.ring() and every finding in less.job.findings {
    any other in more.job.findings { is_no_better(less.joint.ring(), finding, other) }
  }
}

proof fn findings_are_no_better(less: Assessment, more: Assessment) {
  require records_no_less(less, more)
  claim are_no_better(less, more)

  prove every index in 0..less.job.findings.size {
    any other in more.job.findings {
      is_no_better(less.joint.ring(), less.job.findings[index], other)
    }
  } by {
    if more.joint.flaws.find_where(it => is_same_flaw(less.joint.flaws[index], it)) is some(other) {
      finding_is_no_better(less, more, index, other)
    }
  }
}

proof fn asks_no_less(less: Assessment, more: Assessment) {
  require are_no_better(less, more), is_within(more.to_grind, less.to_grind)
  claim if less.job.findings.any(it => depth_matters(it, less.to_grind)) {
    more.job.findings.any(it => depth_matters(it, more.to_grind))
  }
}

proof fn grinds_no_less(less: Assessment, more: Assessment) {
  require are_no_better(less, more), not more.job.may_spare()
  claim is_within(less.to_grind, more.to_grind)
}

proof fn repairs_no_less(less: Assessment, more: Assessment) {
  require is_within(less.to_grind, more.to_grind), is_within(less.job.earlier, more.job.earlier)
  claim less.repaired <= more.repaired

  tally_grows(less.all_repairs, more.all_repairs, 0, less.joint.ring().girth)
}

spec fn is_no_easier(less: Job, more: Job) -> Bool {
  has_same_limits(less, more)
    and is_within(less.earlier, more.earlier)
    and every finding in less.findings {
      any other in more.findings { is_no_better(less.ring(), finding, other) }
    }
}

// The worse weld's repair, cut down to the flaws that the better one has, would do for that one
// too.
proof fn costs_no_less(less: Job, more: Job, first: List<Bool>, second: List<Bool>) {
  require is_no_easier(less, more), is_chosen(less, first), will_do(more, second)
  claim cost(less, first) <= cost(more, second)

  trimmed = less.whole_groups(less.findings.map(it => goes_in(more, second, it)))
  trimmed_will_do(less, more, trimmed, second)
  trimmed_grinds_no_more(less, more, trimmed, second)
  grinding_less_costs_less(less, trimmed, more, second)
}

// It's a flaw that may be taken, and this repair leaves nothing that has its position and length.
spec fn goes_in(job: Job, taken: [Bool], finding: Finding) -> Bool {
  require taken.size == job.findings.size

  finding.breach is not none and every index, it in job.findings {
    if it.flaw.arc == finding.flaw.arc { taken[index] }
  }
}

spec fn is_trimmed(less: Job, more: Job, trimmed: [Bool], taken: [Bool]) -> Bool {
  trimmed.size == less.findings.size
    and taken.size == more.findings.size
    and every flaw in 0..trimmed.size {
      trimmed[flaw] == any index, it in less.findings {
        goes_in(more, taken, it) and less.are_grouped(flaw, index)
      }
    }
}

proof fn trimmed_will_do(less: Job, more: Job, trimmed: [Bool], taken: [Bool]) {
  require is_no_easier(less, more), will_do(more, taken), is_trimmed(less, more, trimmed, taken)
  claim will_do(less, trimmed)

  crowded_grows(less, more, 0)
  leaving_less_relieves(less, trimmed, more, taken)
}

proof fn trimmed_grinds_no_more(less: Job, more: Job, trimmed: [Bool], taken: [Bool]) {
  require is_no_easier(less, more), is_trimmed(less, more, trimmed, taken)
  claim is_within(less.ground(trimmed), more.ground(taken))

  ring = less.ring()
  prove every place in 0..ring.girth {
    if less.ground(trimmed).has(place) {
      any it in less.findings { goes_in(more, taken, it) and ring.covers(it.section, place) }
    }
  }
}

proof fn finding_is_no_better(less: Assessment, more: Assessment, index: Size, other: Size) {
  require more.standard == less.standard, more.joint.pipe == less.joint.pipe
  require every arc in less.job.survey.flawed.arcs { more.job.survey.flawed.arcs.has(arc) }
  require index < less.job.findings.size, other < more.job.findings.size
  require is_same_flaw(less.joint.flaws[index], more.joint.flaws[other])
  claim is_no_better(less.joint.ring(), less.job.findings[index], more.job.findings[other])

  arc = less.joint.flaws[index].arc
  group_grows(less.job.survey.flawed, more.job.survey.flawed, less.standard.merge_gap, arc)
  crowding_grows(less.job.survey, more.job.survey, arc, less.standard.stretch_allowance)
  section_grows(
    less.joint.ring(),
    less.job.findings[index].group,
    more.job.findings[other].group,
    less.standard.margin,
  )
}

proof fn section_grows(ring: Ring, less: Arc, more: Arc, margin: Mm) {
  require ring.holds(less), ring.holds(more), ring.contains(more, less)
  claim less.length <= more.length
  claim ring.contains(ring.widened(more, margin, margin), ring.widened(less, margin, margin))
}

proof fn group_grows(less: Cover, more: Cover, gap: Mm, flaw: Arc) {
  require more.ring == less.ring, less.arcs.has(flaw)
  require every arc in less.arcs { more.arcs.has(arc) }
  claim less.ring.contains(group_of(more, gap, flaw), group_of(less, gap, flaw))

  (near, far) = (with_gaps(less, gap), with_gaps(more, gap))
  prove is_within(near, far)
  run_grows(near, far, near.run_at(flaw.start), far.run_at(flaw.start), flaw.start)
}

proof fn run_grows(less: Cover, more: Cover, short: Arc, long: Arc, place: Mm) {
  require is_within(less, more), is_run(less, short), is_run(more, long), place < less.ring.girth
  require less.ring.covers(short, place), less.ring.covers(long, place)
  claim less.ring.contains(long, short)
}

proof fn crowding_grows(less: Survey, more: Survey, flaw: Arc, allowance: Mm) {
  require is_within(less.flawed, more.flawed),
    more.length == less.length,
    less.flawed.ring.holds(flaw)
  claim if less.crowds(flaw, allowance) { more.crowds(flaw, allowance) }

  // No stretch gets lighter, so one that was overloaded still is.
  prove every start in 0..less.flawed.ring.girth {
    tally(less.flawed, start, less.length) <= tally(more.flawed, start, less.length)
  } by {
    tally_grows(less.flawed, more.flawed, start, less.length)  // All of its flaws are still there.
  }
}
