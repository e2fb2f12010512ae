// How measurements and verdicts are put into words.
import ./assessment { Assessment, Verdict }
import ./finding { Finding, depth_limit }
import ./joint { Joint }
import ./repair { max_crowded }
import ./ring { Arc, Ring }
import ./standard { Clause, GrindOut, Kind, Standard }
import ./stretch { Worst }

pub table headline(verdict: Verdict) -> Str {
  :accept      => "Accept"
  :repair(_)   => "Repair"
  :cut_out     => "Cut out"
  :needs_depth => "Depth needed"
}

// The class that gives a verdict its color.
pub table tone(verdict: Verdict) -> Literal {
  :accept      => "tone-accept"
  :repair(_)   => "tone-repair"
  :cut_out     => "tone-cut-out"
  :needs_depth => "tone-open"
}

pub fn span(ring: Ring, arc: Arc) -> Text {
  if arc.length == ring.girth { return "all the way round" }
  over_zero = if arc.start + arc.length > ring.girth { ", across zero" } else { "" }
  "{arc.start} to {ring.end(arc)} mm{over_zero}"
}

pub fn joint_facts(joint: Joint) -> Text {
  name = if joint.name.is_empty() { "" } else { "{joint.name}. " }
  repairs = joint.repaired_earlier().runs().map(arc => span(joint.ring(), arc))
  history = if repairs.is_empty() {
    "No earlier repairs"
  } else {
    "Repaired earlier: {repairs.join("; ")}"
  }

  "{name}Diameter {joint.pipe.diameter} mm, wall {joint.pipe.wall} mm. {history}."
}

// Sections are lettered as a spreadsheet's columns are, since flaws have the numbers.
pub fn section_letter(index: Size) -> Text {
  last = "{Char(u8(65 + index % 26))}"
  if index < 26 { last } else { section_letter(index / 26 - 1) + last }
}

pub fn citation(clause: Clause) -> Text { "Clause {clause.number()}, {clause.title}" }

pub fn clause_text(clause: Clause, standard: Standard) -> Text {
  match clause {
    :neighbors => "Flaws that are no more than {standard.merge_gap} mm apart act as one, from the start of the first to the end of the last."
    :forbidden => forbidden_text(standard)
    :length =>
      "No flaw, with the neighbors that it acts with, may be longer than the limit for its kind."
    :stretch => "No {standard.stretch} mm of weld may hold more than {standard.stretch_allowance} mm of flaws. {grind_out_text(standard.grind_out)}"
    :depth => "A flaw that's too long to pass at any depth may go no deeper than its kind's share of the wall."
    :acceptance => "A weld is accepted if no flaw breaks clauses 2 to 5, and its earlier repairs are within clause 8."
    :repair => "A rejected flaw is ground out with its neighbors, and with {standard.margin} mm more at each end."
    :cut_out => "If repairs, including earlier ones, cover more than {standard.repair_share}% of the ring, the weld is cut out."
  }
}

fn grind_out_text(choice: GrindOut) -> Text {
  match choice {
    :every_flaw => "Every flaw that reaches into such a stretch is rejected."
    :only_needed => "Only what's needed to bring every stretch within that is ground out. If more than {max_crowded} flaws reach into overloaded stretches, they're all rejected."
  }
}

fn forbidden_text(standard: Standard) -> Text {
  kinds = Kind.all.filter(kind => standard.limits(kind).longest == 0)
  if kinds.is_empty() { return "No kind of flaw is forbidden outright." }
  "These are rejected at any length: {listed(kinds.map(kind => kind.label.lower_ascii()))}."
}

pub fn listed(items: [Text]) -> Text {
  if items.size < 2 { return items.join("") }
  "{items[..items.size - 1].join(", ")} and {items[items.size - 1]}"
}

// A long list is only counted, since the drawing shows which they are.
pub fn flaws_named(numbers: [Int]) -> Text {
  if numbers.size > 5 { "{numbers.size} flaws" } else { flaws_in_full(numbers) }
}

pub fn flaws_in_full(numbers: [Int]) -> Text {
  "{if numbers.size == 1 { "flaw" } else { "flaws" }} {listed(numbers.map(number => "{number}"))}"
}

// The facts that the verdict's clause was applied to.
pub fn reason(found: Assessment) -> Text {
  match found.verdict {
    :accept if found.job.findings.is_empty() => "No flaws were recorded."
    :accept => "Every flaw is within its limits."
    :repair(clause) => {
      culprit =
        found.job.findings.first_where(it => it.breach == clause) else panic("a repair has a cause")
      breach_text(found, culprit, clause)
    }
    :cut_out => cut_out_text(found)
    :needs_depth => "The verdict waits for the depth of {flaws_named(found.questions().map(it => it.flaw.number))}."
  }
}

fn breach_text(found: Assessment, finding: Finding, clause: Clause) -> Text {
  flaw = finding.flaw
  limits = found.standard.limits(flaw.kind)
  subject = "Flaw {flaw.number} ({flaw.kind.label.lower_ascii()})"
  match clause {
    :forbidden => "{subject} is of a kind that's never allowed."
    :length => "{subject} {length_text(found, finding)}, and its limit is {limits.longest} mm."
    :stretch => {
      worst = found.job.survey.worst() else panic("a crowded stretch has flaws")
      worst_text(found.joint.ring(), worst)
    }
    else => {
      limit = depth_limit(found.joint.pipe.wall, limits)
      if flaw.depth is :measured(reading) {
        "{subject} is {reading} mm deep, and its limit is {limit} mm."
      } else {
        "{subject} couldn't be measured, so it's taken to be deeper than its limit of {limit} mm."
      }
    }
  }
}

pub fn worst_text(ring: Ring, worst: Worst) -> Text {
  "The worst stretch runs {span(ring, worst.arc)}, and holds {worst.load} mm of flaws."
}

pub fn length_text(found: Assessment, finding: Finding) -> Text {
  neighbors = found.neighbors(finding)
  if neighbors.is_empty() { return "is {finding.group.length} mm long" }
  "is {finding.group.length} mm long together with {flaws_named(neighbors)}"
}

fn cut_out_text(found: Assessment) -> Text {
  earlier = found.joint.repaired_earlier().length()
  added = found.repaired - earlier
  total = if added == 0 {
    "Earlier repairs already cover {earlier} mm"
  } else if earlier == 0 {
    "The repairs would cover {added} mm"
  } else {
    "Earlier repairs cover {earlier} mm and new ones would add {added} mm, making {found.repaired} mm"
  }

  "{total}. This ring is allowed {found.job.repair_allowance} mm."
}
