// Judges one flaw by clauses 2 to 5.
import ./groups { group_of }
import ./joint { Depth, Flaw, Reading, Wall }
import ./ring { Arc, Mm }
import ./standard { Clause, Limits, Standard }
import ./stretch { Survey }

// `group` is what the flaw acts as, and `section` is what has to be ground out if it's rejected.
pub data Finding {
  flaw: Flaw,
  group: Arc,
  section: Arc,
  // The first clause that it breaks as the weld stands.
  breach: Clause?,
  // It reaches into an overloaded stretch.
  is_crowded: Bool,
  // It's forbidden, too long or too deep, so it has to go whatever else does.
  is_unsound: Bool,
  // It isn't unsound so far, but would be if it were deep enough.
  awaits_depth: Bool,
}

pub fn examine(flaw: Flaw, survey: Survey, wall: Wall, standard: Standard) -> Finding {
  require survey.flawed.arcs.has(flaw.arc)

  limits = standard.limits(flaw.kind)
  group = group_of(survey.flawed, standard.merge_gap, flaw.arc)
  is_crowded = survey.crowds(flaw.arc, standard.stretch_allowance)
  is_deep = is_too_deep(flaw.depth, wall, limits)
  is_unsound = first_breach(limits, group.length, false, is_deep) is not none
  Finding {
    flaw,
    group,
    section: survey.flawed.ring.widened(group, standard.margin, standard.margin),
    breach: first_breach(limits, group.length, is_crowded, is_deep),
    is_crowded,
    is_unsound,
    awaits_depth: not is_unsound and flaw.depth is :unknown and limits_depth(limits, group.length),
  }
}

pub fn first_breach(limits: Limits, length: Mm, is_crowded: Bool, is_deep: Bool) -> Clause? {
  if limits.longest == 0 { return :forbidden }
  if length > limits.longest { return :length }
  if is_crowded { return :stretch }
  if is_deep and limits_depth(limits, length) { return :depth }
  none
}

// No flaw is deeper than the wall, so a limit of 100% is no limit.
pub fn limits_depth(limits: Limits, length: Mm) -> Bool {
  length > limits.any_depth_up_to and limits.deepest < 100
}

pub fn is_too_deep(depth: Depth, wall: Wall, limits: Limits) -> Bool {
  match depth {
    :unknown => false
    :measured(reading) => reading.units * 100 > wall.units * limits.deepest
    :unmeasurable => true
  }
}

// The deepest reading that passes, to show to the inspector.
pub fn depth_limit(wall: Wall, limits: Limits) -> Reading {
  claim every reading: Reading {
    is_too_deep(:measured(reading), wall, limits) == (reading > result)
  }

  Reading.units(wall.units * limits.deepest / 100)
}
