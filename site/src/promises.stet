// What an inspector can rely on about one weld. Nothing here runs, and all of it is proved for
// every joint and every standard. The promises that compare two welds are in zero_mark, more_flaws
// and deeper_flaws, with their lemmas.
import ./assessment { Assessment, flawed_metal_is_ground_or_left, taken_groups_are_ground_out }
import ./cover { Cover, is_within, tally, tally_grows }
import ./groups { group_of }
import ./joint { Flaw, Joint, moved_since_first_flaw }
import ./repair { is_preferred, relieves, will_do }
import ./ring { Arc, Mm, is_near, margins_of }
import ./standard { Clause, Standard }

// These say what's where from the record alone, so a slip in the rules' helpers can't hide in them.
spec fn lies_on(arc: Arc, place: Int, girth: Int) -> Bool {
  arc.start <= place < arc.start + arc.length or place + girth < arc.start + arc.length
}

spec fn is_flawed(joint: Joint, place: Int) -> Bool {
  any flaw in joint.flaws { lies_on(flaw.arc, place, joint.ring().girth) }
}

spec fn was_repaired(joint: Joint, place: Int) -> Bool {
  any arc in joint.earlier_repairs { lies_on(arc, place, joint.ring().girth) }
}

pub proof fn the_record_fits_the_pipe(joint: Joint) {
  spec girth = joint.ring().girth
  claim every arc in joint.earlier_repairs { arc.start < girth and 1 <= arc.length <= girth }
  claim every flaw in joint.flaws {
    flaw.arc.start < girth
      and 1 <= flaw.arc.length <= girth
      and if flaw.depth is :measured(reading) { reading <= joint.pipe.wall }
  }
}

pub proof fn each_kind_has_its_own_limits(standard: Standard) {
  claim standard.limits(:crack) == standard.crack
  claim standard.limits(:fusion) == standard.fusion
  claim standard.limits(:penetration) == standard.penetration
  claim standard.limits(:slag) == standard.slag
  claim standard.limits(:porosity) == standard.porosity
  claim standard.limits(:undercut) == standard.undercut
}

// The survey counts a millimeter if any flaw on record lies on it, however many do.
pub proof fn every_flaw_is_surveyed(found: Assessment) {
  claim every place in 0..found.joint.ring().girth {
    found.job.survey.flawed.has(place) == is_flawed(found.joint, place)
  }
}

// Flaws are grouped by the standard's own gap. group_of claims what that means.
pub proof fn flaws_merge_at_the_gap(found: Assessment, index: Size) {
  require index < found.joint.flaws.size

  spec flaw = found.joint.flaws[index]
  claim found.job.findings[index].flaw == flaw
  claim found.job.findings[index].group
    == group_of(found.job.survey.flawed, found.standard.merge_gap, flaw.arc)
}

pub proof fn cut_out_exactly_when_over_the_share(found: Assessment) {
  spec girth = found.joint.ring().girth
  claim found.repaired == range_list(0, girth)
    .count(place => found.to_grind.has(place) or was_repaired(found.joint, place))
  claim (found.verdict is :cut_out) == (found.repaired * 100 > found.standard.repair_share * girth)

  prove every place in 0..girth {
    found.joint.repaired_earlier().has(place) == was_repaired(found.joint, place)
  }
}

// In tenths of a millimeter. A flaw that wasn't measured may go right through the wall.
spec fn worst_depth(found: Assessment, flaw: Flaw) -> Int {
  if flaw.depth is :measured(reading) { reading.units } else { found.joint.pipe.wall.units }
}

// Once the drawn sections are ground out, any flaw that has even a millimeter left is within its
// limits. An accepted weld has no sections, so that's true of all of its flaws.
pub proof fn nothing_bad_is_left_in_the_pipe(found: Assessment, index: Size) {
  require found.verdict is :accept | :repair(_), index < found.joint.flaws.size

  spec (ring, flaw) = (found.joint.ring(), found.joint.flaws[index])
  spec (limits, length) = (found.standard.limits(flaw.kind), found.job.findings[index].group.length)

  require any place in 0..ring.girth {
    ring.covers(flaw.arc, place) and not found.to_grind.has(place)
  }

  claim flaw.arc.length <= length <= limits.longest
  claim if found.verdict is :accept or not found.job.may_spare() {
    not found.job.survey.crowds(flaw.arc, found.standard.stretch_allowance)
  }

  claim if length > limits.any_depth_up_to {
    worst_depth(found, flaw) * 100 <= found.joint.pipe.wall.units * limits.deepest
  }
}

// `remains` is any of the flawed metal that isn't ground out. No stretch holds more of it than the
// standard allows, or than the report says.
pub proof fn no_stretch_is_left_overloaded(found: Assessment, remains: Cover, start: Mm) {
  spec ring = found.joint.ring()

  require remains.ring == ring, start < ring.girth
  require every place in 0..ring.girth {
    if remains.has(place) {
      is_flawed(found.joint, place) and not found.to_grind.has(place)
    }
  }

  spec load = tally(remains, start, min(found.standard.stretch, ring.girth))
  claim load <= found.standard.stretch_allowance
  claim if found.worst_after_repair() is some(most) {
    load <= most <= found.standard.stretch_allowance
  }

  prove relieves(found.job, found.taken)
  every_flaw_is_surveyed(found)
  prove every place in 0..ring.girth {
    if remains.has(place) { found.job.left(found.taken).has(place) }
  } by {
    if remains.has(place) { flawed_metal_is_ground_or_left(found, place) }
  }

  tally_grows(remains, found.job.left(found.taken), start, found.job.survey.length)
}

// Nothing is ground out of an accepted weld, so all of its flawed metal remains.
pub proof fn an_accepted_weld_has_no_overloaded_stretch(found: Assessment) {
  require found.verdict is :accept

  spec flawed = found.job.survey.flawed
  claim every place in 0..flawed.ring.girth { not found.to_grind.has(place) }
  claim every start in 0..flawed.ring.girth {
    tally(flawed, start, found.job.survey.length) <= found.standard.stretch_allowance
  }

  prove every start in 0..flawed.ring.girth {
    tally(flawed, start, found.job.survey.length) <= found.standard.stretch_allowance
  } by {
    no_stretch_is_left_overloaded(found, flawed, start)
  }
}

pub proof fn no_repair_is_preferred_to_the_one_shown(found: Assessment, other: List<Bool>) {
  claim will_do(found.job, found.taken)
  claim if will_do(found.job, other) { not is_preferred(found.job, other, found.taken) }
}

// A flaw's place on the tape is its reading now, plus how far the mark has moved since the first
// flaw was typed.
pub proof fn flaws_go_by_their_start(found: Assessment, index: Size) {
  require index < found.joint.flaws.size

  spec joint = found.joint
  claim found.job.along_tape(index)
    == (joint.flaws[index].arc.start + moved_since_first_flaw(joint)) % joint.ring().girth
}

// The shortest repair is looked for exactly when it's wanted and up to 12 flaws are crowded, with
// `crowded` listing the position and length of those once each.
pub proof fn the_limit_is_twelve(found: Assessment, crowded: List<Arc>) {
  require crowded.all_distinct(arc => arc)
  require every arc: Arc {
    crowded.has(arc) == any flaw in found.joint.flaws {
      flaw.arc == arc and found.job.survey.crowds(arc, found.standard.stretch_allowance)
    }
  }

  spec is_wanted = found.standard.grind_out is :only_needed
  claim found.job.may_spare() == (is_wanted and crowded.size <= 12)
  claim found.is_too_crowded() == (is_wanted and crowded.size > 12)

  counted = found.job.crowded().map(index => found.job.findings[index].flaw.arc)
  pigeonhole(counted, arc => arc, crowded)
  prove every it in found.job.findings {
    if it.is_crowded { counted.has(it.flaw.arc) }
  }

  pigeonhole(crowded, arc => arc, counted)
}

pub proof fn sparing_grinds_no_more(spared: Assessment, full: Assessment) {
  require full.joint == spared.joint
  require full.standard == Standard { ..spared.standard, grind_out: :every_flaw }
  claim is_within(spared.to_grind, full.to_grind)

  prove full.job.survey.flawed == spared.job.survey.flawed
  prove full.job.survey == spared.job.survey
  prove every index, finding in spared.job.findings { full.job.findings[index] == finding }
}

// A rejected flaw is ground out with its whole group, and with the margin on each side of that.
pub proof fn repairs_have_their_margins(found: Assessment, index: Size, place: Mm) {
  require index < found.job.findings.size, found.taken[index]

  spec (ring, group) = (found.joint.ring(), found.job.findings[index].group)

  require place < ring.girth

  claim if ring.distance(place, group.start) <= found.standard.margin
      or ring.distance(group.start, place) < group.length + found.standard.margin {
    found.to_grind.has(place)
  }

  taken_groups_are_ground_out(found, index)
  margins_of(ring, group, found.standard.margin, place)
}

// Nothing is ground out but rejected groups and their margins.
pub proof fn repairs_take_no_more(found: Assessment, place: Mm) {
  spec ring = found.joint.ring()

  require place < ring.girth, found.to_grind.has(place)

  claim any index, finding in found.job.findings {
    found.taken[index]
      and finding.breach is not none
      and (ring.distance(place, finding.group.start) <= found.standard.margin
        or ring.distance(finding.group.start, place) < finding.group.length + found.standard.margin)
  }

  prove every it in found.job.findings {
    if ring.covers(it.section, place) { is_near(ring, it.group, found.standard.margin, place) }
  } by {
    margins_of(ring, it.group, found.standard.margin, place)
  }
}

// Clauses 2 to 5, each on its own.
spec fn breaks(found: Assessment, index: Size, clause: Clause) -> Bool {
  require index < found.joint.flaws.size

  (flaw, length) = (found.joint.flaws[index], found.job.findings[index].group.length)
  limits = found.standard.limits(flaw.kind)
  match clause {
    :forbidden => limits.longest == 0
    :length => length > limits.longest
    :stretch => found.job.survey.crowds(flaw.arc, found.standard.stretch_allowance)
    :depth => flaw.depth is not :unknown
      and length > limits.any_depth_up_to
      and worst_depth(found, flaw) * 100 > found.joint.pipe.wall.units * limits.deepest
    else => false
  }
}

// A flaw that breaks a clause is rejected, unless it's only crowded and the shortest repair is
// looked for. Neither it nor the verdict cites a later clause.
pub proof fn the_lowest_clause_is_cited(found: Assessment, index: Size, clause: Clause) {
  require index < found.joint.flaws.size, breaks(found, index, clause)
  claim found.taken[index] or (clause is :stretch and found.job.may_spare())
  claim found.job.findings[index].breach is some(cited) and cited.number() <= clause.number()
  claim if found.verdict is :repair(cited) { cited.number() <= clause.number() }
  claim found.verdict is not :accept
}

// A repair cites a clause that one of the flaws really breaks.
pub proof fn no_repair_without_cause(found: Assessment, index: Size) {
  require index < found.joint.flaws.size

  claim if found.verdict is :repair(clause) {
    any it in found.job.findings { it.breach == some(clause) }
  }

  claim if found.job.findings[index].breach is some(clause) { breaks(found, index, clause) }
}
