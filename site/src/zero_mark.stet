// The proof that moving the zero mark never changes the verdict. It follows the rules from the
// bottom up, and shows that each one gives the same answer for the same metal.
import ./assessment { Assessment, depth_matters }
import ./cover { Cover, is_run, length_in_both, length_in_either, lengths_add_up, slides, tally }
import ./fate { repaired_before }
import ./finding { Finding, examine }
import ./groups { group_of, with_gaps }
import ./joint { Flaw, Joint, Pipe, Wall, max_entries }
import ./repair {
  Job, cost, crowded_grows, has_same_limits, is_chosen, is_preferred, only_one_wins, relieves,
  will_do, wins_tie,
}
import ./ring { Arc, Mm, Ring }
import ./same_flaws { same_outcome }
import ./standard { Standard }
import ./stretch { Survey }

pub proof fn zero_mark_changes_nothing(before: Assessment, after: Assessment, shift: Mm) {
  spec ring = before.joint.ring()

  require shift < ring.girth
  require after.joint == before.joint.with_zero_moved(shift), after.standard == before.standard

  // The verdict includes its clause.
  claim after.verdict == before.verdict
  claim after.repaired == before.repaired and after.taken == before.taken
  claim is_same_metal(before.to_grind, after.to_grind, shift)

  prove every index, finding in before.job.findings {
    is_same_finding(ring, finding, after.job.findings[index], shift)
  } by {
    (flaw, wall) = (before.joint.flaws[index], before.joint.pipe.wall)
    prove after.joint.flaws[index] == Flaw { ..flaw, arc: ring.reread(flaw.arc, shift) }
    same_finding(flaw, before.job.survey, after.job.survey, wall, before.standard, shift)
  }

  same_metal(before.job.earlier, after.job.earlier, shift)
  same_choice(before.job, after.job, before.taken, after.taken, shift)
  same_repaired(before, after, shift)
  prove every index, finding in before.job.findings {
    depth_matters(finding, before.to_grind)
      == depth_matters(after.job.findings[index], after.to_grind)
  } by {
    same_has_all(before.to_grind, after.to_grind, finding.section, shift)
  }
}

// Each section is read from the new mark, and the same length of it has been repaired before.
pub proof fn zero_mark_changes_no_length_repaired_before(joint: Joint, section: Arc, shift: Mm) {
  require joint.ring().holds(section), shift < joint.ring().girth

  spec moved = joint.with_zero_moved(shift)
  claim repaired_before(moved, joint.ring().reread(section, shift))
    == repaired_before(joint, section)

  same_metal(joint.repaired_earlier(), moved.repaired_earlier(), shift)
  same_tally(
    joint.repaired_earlier(),
    moved.repaired_earlier(),
    section.start,
    section.length,
    shift,
  )
}

// Nor does it matter later, if the pipe's size turns out to be wrong. The same sizes are taken, and
// they lead to the same verdict.
pub proof fn zero_mark_refuses_no_size(joint: Joint, shift: Mm, pipe: Pipe) {
  require shift < joint.ring().girth
  claim (joint.with_zero_moved(shift).with_pipe(pipe) succeeds) == (joint.with_pipe(pipe) succeeds)

  slides_back_alike(joint, shift)
}

pub proof fn zero_mark_changes_nothing_on_a_new_size(
  joint: Joint,
  shift: Mm,
  pipe: Pipe,
  unmoved: Assessment,
  moved: Assessment,
) {
  require shift < joint.ring().girth, moved.standard == unmoved.standard
  require joint.with_pipe(pipe) returns corrected and unmoved.joint == corrected
  require joint.with_zero_moved(shift).with_pipe(pipe) returns corrected
    and moved.joint == corrected
  claim moved.verdict == unmoved.verdict and moved.repaired == unmoved.repaired

  if pipe.ring() == joint.ring() {
    zero_mark_changes_nothing(unmoved, moved, shift)
  } else {
    slides_back_alike(joint, shift)
    same_outcome(unmoved, moved)
  }
}

proof fn slides_back_alike(joint: Joint, shift: Mm) {
  require shift < joint.ring().girth
  claim joint.with_zero_moved(shift).slid_back() == joint.slid_back()
}

spec fn is_reread(before: Cover, after: Cover, shift: Mm) -> Bool {
  after.ring == before.ring
    and shift < before.ring.girth
    and after.arcs.size == before.arcs.size
    and every index, arc in before.arcs { after.arcs[index] == before.ring.reread(arc, shift) }
}

spec fn is_same_metal(before: Cover, after: Cover, shift: Mm) -> Bool {
  after.ring == before.ring and shift < before.ring.girth and every place in 0..before.ring.girth {
    after.has(before.ring.back(place, shift)) == before.has(place)
  }
}

spec fn is_same_finding(ring: Ring, before: Finding, after: Finding, shift: Mm) -> Bool {
  shift < ring.girth
    and ring.holds(before.flaw.arc)
    and after.flaw.arc == ring.reread(before.flaw.arc, shift)
    and ring.holds(before.group)
    and after.group == ring.reread(before.group, shift)
    and ring.holds(before.section)
    and after.section == ring.reread(before.section, shift)
    and after.breach == before.breach
    and after.is_crowded == before.is_crowded
    and after.is_unsound == before.is_unsound
    and after.awaits_depth == before.awaits_depth
}

// The same fact, for a place that's named by its new reading.
proof fn same_metal_backward(before: Cover, after: Cover, shift: Mm) {
  require is_same_metal(before, after, shift)
  claim every place in 0..before.ring.girth {
    after.has(place) == before.has(before.ring.forward(place, shift))
  }
}

proof fn same_metal(before: Cover, after: Cover, shift: Mm) {
  require is_reread(before, after, shift)
  claim is_same_metal(before, after, shift)
}

proof fn same_tally(before: Cover, after: Cover, from: Mm, length: Mm, shift: Mm) {
  require is_same_metal(before, after, shift)
  require from < before.ring.girth, length <= before.ring.girth
  decreases length
  claim tally(after, before.ring.back(from, shift), length) == tally(before, from, length)

  if length > 0 { same_tally(before, after, from, length - 1, shift) }
}

proof fn same_length(before: Cover, after: Cover, shift: Mm) {
  require is_same_metal(before, after, shift)
  claim after.length() == before.length()

  same_tally(before, after, shift, before.ring.girth, shift)
  full_turn(before, shift)
}

// A count of the whole ring can start anywhere.
proof fn full_turn(cover: Cover, from: Mm) {
  require from < cover.ring.girth
  decreases from
  claim tally(cover, from, cover.ring.girth) == tally(cover, 0, cover.ring.girth)

  if from > 0 {
    slides(cover, from - 1, cover.ring.girth)
    full_turn(cover, from - 1)
  }
}

proof fn same_has_all(before: Cover, after: Cover, arc: Arc, shift: Mm) {
  require is_same_metal(before, after, shift), before.ring.holds(arc)
  claim after.has_all(before.ring.reread(arc, shift)) == before.has_all(arc)

  same_metal_backward(before, after, shift)
}

proof fn only_one_run(cover: Cover, a: Arc, b: Arc, place: Mm) {
  require is_run(cover, a), is_run(cover, b), place < cover.ring.girth
  require cover.ring.covers(a, place), cover.ring.covers(b, place)
  claim a.length == b.length and (a.start == b.start or a.length == cover.ring.girth)
}

proof fn same_run(before: Cover, after: Cover, place: Mm, shift: Mm) {
  spec ring = before.ring

  require is_same_metal(before, after, shift), place < ring.girth, before.has(place)

  claim after.run_at(ring.back(place, shift)) == ring.reread(before.run_at(place), shift)

  same_metal_backward(before, after, shift)
  run = ring.reread(before.run_at(place), shift)
  prove is_run(after, run)
  only_one_run(after, run, after.run_at(ring.back(place, shift)), ring.back(place, shift))
}

proof fn group_is_reread(before: Cover, after: Cover, gap: Mm, flaw: Arc, shift: Mm) {
  spec ring = before.ring

  require is_reread(before, after, shift), before.arcs.has(flaw)

  claim group_of(after, gap, ring.reread(flaw, shift))
    == ring.reread(group_of(before, gap, flaw), shift)

  same_metal(with_gaps(before, gap), with_gaps(after, gap), shift)
  same_run(with_gaps(before, gap), with_gaps(after, gap), flaw.start, shift)
}

proof fn same_crowding(before: Survey, after: Survey, flaw: Arc, allowance: Mm, shift: Mm) {
  spec ring = before.flawed.ring

  require is_same_metal(before.flawed, after.flawed, shift), after.length == before.length
  require ring.holds(flaw)

  claim after.crowds(ring.reread(flaw, shift), allowance) == before.crowds(flaw, allowance)

  length = before.length
  moved = ring.reread(flaw, shift)
  prove every start in 0..ring.girth {
    tally(after.flawed, ring.back(start, shift), length) == tally(before.flawed, start, length)
      and ring.overlap(Arc { start: ring.back(start, shift), length }, moved)
        == ring.overlap(Arc { start, length }, flaw)
  } by {
    same_tally(before.flawed, after.flawed, start, length, shift)
  }

  prove every start in 0..ring.girth {
    tally(after.flawed, start, length) == tally(before.flawed, ring.forward(start, shift), length)
      and ring.overlap(Arc { start, length }, moved)
        == ring.overlap(Arc { start: ring.forward(start, shift), length }, flaw)
  } by {
    same_tally(before.flawed, after.flawed, ring.forward(start, shift), length, shift)
  }
}

proof fn same_widening(ring: Ring, arc: Arc, margin: Mm, shift: Mm) {
  require ring.holds(arc), shift < ring.girth
  claim ring.widened(ring.reread(arc, shift), margin, margin)
    == ring.reread(ring.widened(arc, margin, margin), shift)
}

proof fn same_finding(
  flaw: Flaw,
  before: Survey,
  after: Survey,
  wall: Wall,
  standard: Standard,
  shift: Mm,
) {
  require is_reread(before.flawed, after.flawed, shift), after.length == before.length
  require before.flawed.arcs.has(flaw.arc)

  spec ring = before.flawed.ring
  spec found = examine(flaw, before, wall, standard)
  spec moved = examine(Flaw { ..flaw, arc: ring.reread(flaw.arc, shift) }, after, wall, standard)
  claim is_same_finding(ring, found, moved, shift)

  same_metal(before.flawed, after.flawed, shift)
  group_is_reread(before.flawed, after.flawed, standard.merge_gap, flaw.arc, shift)
  same_crowding(before, after, flaw.arc, standard.stretch_allowance, shift)
  same_widening(ring, found.group, standard.margin, shift)
}

spec fn is_same_job(before: Job, after: Job, shift: Mm) -> Bool {
  is_same_metal(before.earlier, after.earlier, shift)
    and has_same_limits(before, after)
    and after.tape_start == before.ring().back(before.tape_start, shift)
    and after.findings.size == before.findings.size
    and every index, finding in before.findings {
      is_same_finding(before.ring(), finding, after.findings[index], shift)
    }
}

// Each one's choice would do for the other, at the same cost, so neither can be preferred.
proof fn same_choice(before: Job, after: Job, first: List<Bool>, second: List<Bool>, shift: Mm) {
  require is_same_job(before, after, shift), is_chosen(before, first), is_chosen(after, second)
  claim second == first and is_same_metal(before.ground(first), after.ground(second), shift)

  same_will_do(before, after, first, shift)
  same_will_do(before, after, second, shift)
  same_cost(before, after, first, shift)
  same_cost(before, after, second, shift)
  same_tie(before, after, second, first, shift)
  prove second == first or is_preferred(before, first, second)
  prove second == first or is_preferred(after, second, first)

  // If they differed, each would have to win the tie.
  only_one_wins(before, first, second)
  prove second == first
}

// The tape stays put on the pipe, so each flaw is as far along it as it was.
proof fn same_tie(before: Job, after: Job, a: [Bool], b: [Bool], shift: Mm) {
  require is_same_job(before, after, shift)
  claim wins_tie(after, a, b) == wins_tie(before, a, b)

  prove every index in 0..before.findings.size {
    after.along_tape(index) == before.along_tape(index)
  }
}

proof fn same_will_do(before: Job, after: Job, taken: [Bool], shift: Mm) {
  require is_same_job(before, after, shift), taken.size == before.findings.size
  claim will_do(after, taken) == will_do(before, taken)

  prove every a in 0..taken.size {
    every b in 0..taken.size { after.are_grouped(a, b) == before.are_grouped(a, b) }
  }

  same_count_of_crowded(before, after, shift)
  same_relief(before, after, taken, shift)
}

proof fn same_count_of_crowded(before: Job, after: Job, shift: Mm) {
  require is_same_job(before, after, shift)
  claim after.may_spare() == before.may_spare()

  (ring, undone) = (before.ring(), before.ring().back(0, shift))
  prove every index, it in after.findings {
    before.findings[index].flaw.arc == ring.reread(it.flaw.arc, undone)
  }

  crowded_grows(before, after, shift)
  crowded_grows(after, before, undone)
}

proof fn same_relief(before: Job, after: Job, taken: [Bool], shift: Mm) {
  require is_same_job(before, after, shift), taken.size == before.findings.size
  claim relieves(after, taken) == relieves(before, taken)

  prove is_same_metal(before.left(taken), after.left(taken), shift)

  same_loads(before.left(taken), after.left(taken), before.survey.length, shift)
}

proof fn same_loads(before: Cover, after: Cover, length: Mm, shift: Mm) {
  spec ring = before.ring

  require is_same_metal(before, after, shift), length <= ring.girth

  claim every start in 0..ring.girth {
    tally(before, start, length) == tally(after, ring.back(start, shift), length)
      and tally(after, start, length) == tally(before, ring.forward(start, shift), length)
  } by {
    // Once for a stretch that's named by its old reading, and once by its new one.
    same_tally(before, after, start, length, shift)
    same_tally(before, after, ring.forward(start, shift), length, shift)
  }
}

proof fn same_cost(before: Job, after: Job, taken: [Bool], shift: Mm) {
  require is_same_job(before, after, shift), taken.size == before.findings.size
  claim is_same_metal(before.ground(taken), after.ground(taken), shift)
  claim cost(after, taken) == cost(before, taken)

  prove is_same_metal(before.ground(taken), after.ground(taken), shift)

  same_lengths(before.ground(taken), after.ground(taken), before.earlier, after.earlier, shift)
}

proof fn same_lengths(a: Cover, moved_a: Cover, b: Cover, moved_b: Cover, shift: Mm) {
  require b.ring == a.ring, is_same_metal(a, moved_a, shift), is_same_metal(b, moved_b, shift)
  require every it in [a, moved_a, b, moved_b] { it.arcs.size <= max_entries }
  claim moved_a.length() == a.length()
  claim length_in_either(moved_a, moved_b) == length_in_either(a, b)
  claim length_in_both(moved_a, moved_b) == length_in_both(a, b)

  // Each length and their union are unchanged, so what they share is too.
  same_length(a, moved_a, shift)
  same_length(b, moved_b, shift)
  same_length(a.joined(b), moved_a.joined(moved_b), shift)
  prove a.joined(b).length() == length_in_either(a, b)
  prove moved_a.joined(moved_b).length() == length_in_either(moved_a, moved_b)
  lengths_add_up(a, b)
  lengths_add_up(moved_a, moved_b)  // The same sum holds after the move.
}

proof fn same_repaired(before: Assessment, after: Assessment, shift: Mm) {
  require is_same_metal(before.to_grind, after.to_grind, shift)
  require after.joint == before.joint.with_zero_moved(shift)
  claim after.repaired == before.repaired

  same_metal(before.joint.repaired_earlier(), after.joint.repaired_earlier(), shift)
  same_length(before.all_repairs, after.all_repairs, shift)
}
