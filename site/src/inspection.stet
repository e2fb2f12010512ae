// The inspection that's under way, its changes, and Undo. Each change is saved as it's made.
import json { Json }
import extra/undo
import ./assessment { Assessment }
import ./examples { Example }
import ./joint { Joint, Refusal }
import ./ring { Mm }
import ./saving { browser_save }
import ./standard { Standard }

pub table Stage | title: Str {
  pipe          | "Pipe"
  repairs       | "Earlier repairs"
  flaws         | "Flaws"
  verdict       | "Verdict"
}

pub data Inspection { joint: Joint, standard: Standard, stage: Stage }
pub Inspection is Json

const first_visit = Inspection {
  joint: Example.one_depth.joint(),
  standard: Standard {},
  stage: :verdict,
}

live save = browser_save(first_visit, on.outside_change: hear_other_tab())
live current = @save.shown

var history = undo.History<Inspection>.new(max_steps: 200)

// A slide of the zero mark is many small moves, which Undo takes back together.
var is_moving_zero = false

// Counts the changes that were made in another tab.
pub var outside_changes = 0

pub live joint = @current.joint
pub live standard = @current.standard
pub live stage = @current.stage
pub live assessment = Assessment(@joint, @standard)

pub live can_undo = @history.can_undo()
pub live can_redo = @history.can_redo()
pub live is_unsaved = @save.has_failed
pub live fallback = @save.fallback

fn commit(take next: Inspection) {
  if next == @current { return }
  @history.record(@current)
  @is_moving_zero = false
  @save.set(next)
}

// A change that's refused leaves the joint as it was.
pub fn change_joint(make_change: fn(edit Joint) fails Refusal) {
  var changed = copy @current
  make_change(edit changed.joint)
  commit(changed)
}

pub fn set_standard(take next: Standard) { commit(Inspection { ..@current, standard: next }) }

// `place` is how far clockwise from the top of the pipe the mark should be.
pub fn move_zero(place: Mm) {
  if place == @joint.zero { return }
  moved = @joint.with_zero_moved(@joint.ring().distance(@joint.zero, place))
  if not @is_moving_zero { @history.record(@current) }
  @is_moving_zero = true
  @save.set(Inspection { ..@current, joint: moved })
}

pub fn set_stage(next: Stage) { @save.set(Inspection { ..@current, stage: next }) }

// The standard stays as it is.
pub fn begin(take next: Joint, at: Stage) {
  commit(Inspection { joint: next, standard: @standard, stage: at })
}

pub type Direction = back | forward

pub fn retrace(direction: Direction) {
  var shown = copy @current
  if direction is :back { @history.undo(edit shown) } else { @history.redo(edit shown) }
  @is_moving_zero = false
  @save.set(shown)
}

// Undo would otherwise erase the other tab's work.
fn hear_other_tab() {
  @history.clear()
  @is_moving_zero = false
  @outside_changes += 1
}
