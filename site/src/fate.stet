// What becomes of each flaw, and what each section takes, as the log and the list of sections
// report them. A margin can cut a flaw in two, and such a flaw is still in the pipe.
import ./assessment { Assessment }
import ./cover { Cover, is_run, tally_counts_each_place_once }
import ./finding { Finding }
import ./joint { Flaw, Joint }
import ./ring { Arc, Mm }
import ./standard { Clause }

pub type Fate =
  | rejected(Clause)
  | awaits_depth
  | goes_with_weld
  | goes_with_repair
  | passes
  | passes_after_repair

// The fate of each flaw, in the order of the record.
pub fn fates(found: Assessment) -> List<Fate> {
  claim result.size == found.job.findings.size
  claim every index, fate in result {
    finding = found.job.findings[index]
    is_asked = found.questions().has(finding)
    is_rejected = found.taken[index] and finding.breach is not none
    match fate {
      :rejected(clause) =>
        is_rejected and finding.breach == some(clause) and is_gone(found, finding.flaw)
      :awaits_depth => not is_rejected and is_asked
      :goes_with_weld => not is_rejected and found.verdict is :cut_out
      :goes_with_repair => not is_rejected
        and not is_asked
        and found.verdict is not :cut_out
        and is_gone(found, finding.flaw)
      :passes | :passes_after_repair => not is_rejected
        and not is_asked
        and found.verdict is not :cut_out
        and not is_gone(found, finding.flaw)
        and finding.breach == if fate is :passes { none } else { some(:stretch) }
    }
  }

  asked = found.questions()
  List.filled_by(
    found.job.findings.size,
    index => fate_of(found, index, asked.has(found.job.findings[index])),
  )
}

fn fate_of(found: Assessment, index: Size, is_asked: Bool) -> Fate {
  require index < found.job.findings.size

  finding = found.job.findings[index]
  if found.taken[index] and finding.breach is some(clause) { return :rejected(clause) }
  if is_asked { return :awaits_depth }
  if found.verdict is :cut_out { return :goes_with_weld }
  if found.to_grind.has_all(finding.flaw.arc) { return :goes_with_repair }
  if finding.is_crowded { :passes_after_repair } else { :passes }
}

// The flaws that a section leaves nothing of.
pub fn removed_by(joint: Joint, section: Arc) -> List<Flaw> {
  require joint.ring().holds(section)

  spec ring = joint.ring()
  claim every flaw: Flaw {
    result.has(flaw)
      == (joint.flaws.has(flaw) and every place in 0..ring.girth {
        if ring.covers(flaw.arc, place) { ring.covers(section, place) }
      })
  }

  joint.flaws.filter(flaw => joint.ring().contains(section, flaw.arc))
}

// How much of a section is metal that has been repaired already.
pub fn repaired_before(joint: Joint, section: Arc) -> Mm {
  require joint.ring().holds(section)

  spec ring = joint.ring()
  claim result == range_list(0, ring.girth).count(place => {
    ring.covers(section, place) and joint.earlier_repairs.any(repair => ring.covers(repair, place))
  })

  proof tally_counts_each_place_once(joint.repaired_earlier(), section.start, section.length)
  joint.repaired_earlier().length_in(section)
}

spec fn is_gone(found: Assessment, flaw: Flaw) -> Bool {
  ring = found.joint.ring()
  ring.holds(flaw.arc) and every place in 0..ring.girth {
    if ring.covers(flaw.arc, place) { found.to_grind.has(place) }
  }
}

// The log and the sections agree: a flaw is ground out whole exactly when a section says so.
pub proof fn sections_name_the_flaws_that_go(found: Assessment, flaw: Flaw) {
  require found.joint.flaws.has(flaw)
  claim is_gone(found, flaw)
    == any section in found.to_grind.runs() { removed_by(found.joint, section).has(flaw) }

  spec (ring, sections) = (found.joint.ring(), found.to_grind.runs())
  if is_gone(found, flaw) {
    prove ring.covers(flaw.arc, flaw.arc.start)
    if sections.first_where(it => ring.covers(it, flaw.arc.start)) is some(section) {
      stays_in_its_run(found.to_grind, section, flaw.arc)
      prove removed_by(found.joint, section).has(flaw)
    }
  }
}

proof fn stays_in_its_run(cover: Cover, run: Arc, arc: Arc) {
  require is_run(cover, run), cover.ring.holds(arc)
  require cover.ring.covers(run, arc.start), cover.has_all(arc)
  claim cover.ring.contains(run, arc)

  prove run.length == cover.ring.girth
    or not cover.ring.covers(arc, cover.ring.forward(run.start, run.length))
}
