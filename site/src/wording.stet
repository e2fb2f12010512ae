// How measurements and verdicts are put into words.
import ./assessment { Verdict }
import ./ring { Arc, Ring }

pub table headline(verdict: Verdict) -> Str {
  :accept      => "Accept"
  :repair(_)   => "Repair"
  :cut_out     => "Cut out"
  :needs_depth => "Depth needed"
}

// The class that gives a verdict its color.
pub table tone(verdict: Verdict) -> Literal {
  :accept      => "tone-accept"
  :repair(_)   => "tone-repair"
  :cut_out     => "tone-cut-out"
  :needs_depth => "tone-open"
}

pub fn span(ring: Ring, arc: Arc) -> Text {
  if arc.length == ring.girth { return "all the way round" }
  over_zero = if arc.start + arc.length > ring.girth { ", across zero" } else { "" }
  "{arc.start} to {ring.end(arc)} mm{over_zero}"
}

// Sections are lettered as a spreadsheet's columns are, since flaws have the numbers.
pub fn section_letter(index: Size) -> Text {
  last = "{Char(u8(65 + index % 26))}"
  if index < 26 { last } else { section_letter(index / 26 - 1) + last }
}
