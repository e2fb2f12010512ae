// The harm that no standard may do: finding more wrong with a weld never makes it look better. It
// follows that neither the order of the record nor an entry that's made twice changes the verdict.
import ./assessment { Assessment, depth_matters, first_broken }
import ./cover { Cover, is_run, is_within, tally, tally_grows }
import ./finding { Finding }
import ./groups { group_of, with_gaps }
import ./joint { Flaw }
import ./ring { Arc, Mm, Ring }
import ./stretch { Survey }

// Everything in the first record is in the second too, under any number and in any order.
spec fn records_no_less(less: Assessment, more: Assessment) -> Bool {
  more.standard == less.standard
    and more.joint.pipe == less.joint.pipe
    and (every arc in less.joint.earlier_repairs { more.joint.earlier_repairs.has(arc) })
    and every flaw in less.joint.flaws {
      any other in more.joint.flaws { is_same_flaw(flaw, other) }
    }
}

spec fn is_same_flaw(a: Flaw, b: Flaw) -> Bool {
  a.kind == b.kind and a.arc == b.arc and a.depth == b.depth
}

pub proof fn more_flaws_never_help(less: Assessment, more: Assessment) {
  require records_no_less(less, more)
  claim is_within(less.to_grind, more.to_grind) and less.repaired <= more.repaired
  claim if less.verdict is :cut_out { more.verdict is :cut_out }
  claim if more.verdict is :accept { less.verdict is :accept }

  findings_are_no_better(less, more)
  grinds_no_less(less, more)
  prove is_within(less.all_repairs, more.all_repairs)
  tally_grows(less.all_repairs, more.all_repairs, 0, less.joint.ring().girth)
}

pub proof fn order_and_repeats_change_nothing(a: Assessment, b: Assessment) {
  require records_no_less(a, b), records_no_less(b, a)

  // The verdict includes its clause.
  claim b.verdict == a.verdict and b.repaired == a.repaired
  claim every place in 0..a.joint.ring().girth { b.to_grind.has(place) == a.to_grind.has(place) }

  // Each record is no better than the other, so they're alike.
  more_flaws_never_help(a, b)
  more_flaws_never_help(b, a)
  findings_are_no_better(a, b)
  findings_are_no_better(b, a)
  asks_no_less(a, b)
  asks_no_less(b, a)
}

spec fn is_no_better(ring: Ring, less: Finding, more: Finding) -> Bool {
  ring.holds(less.section)
    and ring.holds(more.section)
    and ring.contains(more.section, less.section)
    and (if less.breach is some(clause) {
      more.breach is some(other) and Int(other) <= Int(clause)
    })
    and if less.awaits_depth { more.awaits_depth or more.breach is not none }
}

spec fn are_no_better(less: Assessment, more: Assessment) -> Bool {
  more.joint.ring() == less.joint.ring() and every finding in less.findings {
    any other in more.findings { is_no_better(less.joint.ring(), finding, other) }
  }
}

proof fn findings_are_no_better(less: Assessment, more: Assessment) {
  require records_no_less(less, more)
  claim are_no_better(less, more)

  prove every index in 0..less.findings.size {
    any other in more.findings { is_no_better(less.joint.ring(), less.findings[index], other) }
  } by {
    if more.joint.flaws.find_where(it => is_same_flaw(less.joint.flaws[index], it)) is some(other) {
      finding_is_no_better(less, more, index, other)
    }
  }
}

proof fn asks_no_less(less: Assessment, more: Assessment) {
  require are_no_better(less, more), is_within(more.to_grind, less.to_grind)
  claim if less.findings.any(it => depth_matters(it, less.to_grind)) {
    more.findings.any(it => depth_matters(it, more.to_grind))
  }
}

proof fn grinds_no_less(less: Assessment, more: Assessment) {
  require are_no_better(less, more)
  claim is_within(less.to_grind, more.to_grind)
}

proof fn finding_is_no_better(less: Assessment, more: Assessment, index: Size, other: Size) {
  require more.standard == less.standard, more.joint.pipe == less.joint.pipe
  require every arc in less.survey.flawed.arcs { more.survey.flawed.arcs.has(arc) }
  require index < less.findings.size, other < more.findings.size
  require is_same_flaw(less.joint.flaws[index], more.joint.flaws[other])
  claim is_no_better(less.joint.ring(), less.findings[index], more.findings[other])

  arc = less.joint.flaws[index].arc
  group_grows(less.survey.flawed, more.survey.flawed, less.standard.merge_gap, arc)
  crowding_grows(less.survey, more.survey, arc, less.standard.stretch_allowance)
  section_grows(
    less.joint.ring(),
    less.findings[index].group,
    more.findings[other].group,
    less.standard.margin,
  )
}

proof fn section_grows(ring: Ring, less: Arc, more: Arc, margin: Mm) {
  require ring.holds(less), ring.holds(more), ring.contains(more, less)
  claim less.length <= more.length
  claim ring.contains(ring.widened(more, margin, margin), ring.widened(less, margin, margin))
}

proof fn group_grows(less: Cover, more: Cover, gap: Mm, flaw: Arc) {
  require more.ring == less.ring, less.arcs.has(flaw)
  require every arc in less.arcs { more.arcs.has(arc) }
  claim less.ring.contains(group_of(more, gap, flaw), group_of(less, gap, flaw))

  (near, far) = (with_gaps(less, gap), with_gaps(more, gap))
  prove is_within(near, far)
  run_grows(near, far, near.run_at(flaw.start), far.run_at(flaw.start), flaw.start)
}

proof fn run_grows(less: Cover, more: Cover, short: Arc, long: Arc, place: Mm) {
  require is_within(less, more), is_run(less, short), is_run(more, long), place < less.ring.girth
  require less.ring.covers(short, place), less.ring.covers(long, place)
  claim less.ring.contains(long, short)
}

proof fn crowding_grows(less: Survey, more: Survey, flaw: Arc, allowance: Mm) {
  require is_within(less.flawed, more.flawed),
    more.length == less.length,
    less.flawed.ring.holds(flaw)
  claim if less.crowds(flaw, allowance) { more.crowds(flaw, allowance) }

  // No stretch gets lighter, so one that was overloaded still is.
  prove every start in 0..less.flawed.ring.girth {
    tally(less.flawed, start, less.length) <= tally(more.flawed, start, less.length)
  } by {
    tally_grows(less.flawed, more.flawed, start, less.length)
  }
}
