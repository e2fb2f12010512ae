// The inspection that's under way, which is saved in the browser as it changes.
import json { Json }
import storage
import extra/undo
import ./assessment { Assessment }
import ./examples { Example }
import ./joint { Joint, Refusal }
import ./ring { Mm }
import ./standard { Standard }

pub table Stage | title: Str {
  pipe          | "Pipe"
  repairs       | "Earlier repairs"
  flaws         | "Flaws"
  verdict       | "Verdict"
}

pub data Inspection { joint: Joint, standard: Standard, stage: Stage }
pub Inspection is Json

const first_visit = Inspection {
  joint: Example.one_depth.joint(),
  standard: Standard {},
  stage: :verdict,
}

// This area outlasts a browser that's killed, where the usual one can lose a minute's work.
live saved =
  storage.slot("inspection", first_visit, area: :unsent, on.outside_change: hear_other_tab())

// Earlier releases used the usual area, so that's read until something is saved in the new one.
live inherited = storage.slot("inspection", first_visit, on.outside_change: hear_earlier_release())
live is_inherited = @saved.found is none and not (@saved.is_unreadable and @opened_unreadable)
live found = if @is_inherited { @inherited.found } else { @saved.found }
live current = @found else first_visit

// What becomes unreadable later doesn't take away the weld that's on show.
var opened_unreadable = @saved.is_unreadable or (@saved.found is none and @inherited.is_unreadable)

var history = undo.History<Inspection>.new(max_steps: 200)

// A slide of the zero mark is many small moves, which Undo takes back together.
var is_moving_zero = false

// Counts the changes that were made in another tab.
pub var outside_changes = 0

pub live joint = @current.joint
pub live standard = @current.standard
pub live stage = @current.stage
pub live assessment = Assessment(@joint, @standard)

pub live can_undo = @history.can_undo()
pub live can_redo = @history.can_redo()
pub live is_unsaved = @saved.has_failed
pub live is_unreadable = @saved.is_unreadable or (@is_inherited and @inherited.is_unreadable)

// Whether the example is only on show because the page opened on a save that it couldn't read.
pub live is_stand_in = @opened_unreadable and @found is none

fn commit(take next: Inspection) {
  if next == @current { return }
  @history.record(@current)
  @is_moving_zero = false
  @saved.set(next)
}

// A change that's refused leaves the joint as it was.
pub fn change_joint(make_change: fn(edit Joint) fails Refusal) {
  var changed = copy @current
  make_change(edit changed.joint)
  commit(changed)
}

pub fn set_standard(take next: Standard) { commit(Inspection { ..@current, standard: next }) }

// `place` is how far clockwise from the top of the pipe the mark should be.
pub fn move_zero(place: Mm) {
  if place == @joint.zero { return }
  moved = @joint.with_zero_moved(@joint.ring().distance(@joint.zero, place))
  if not @is_moving_zero { @history.record(@current) }
  @is_moving_zero = true
  @saved.set(Inspection { ..@current, joint: moved })
}

pub fn set_stage(next: Stage) { @saved.set(Inspection { ..@current, stage: next }) }

// The standard stays as it is.
pub fn begin(take next: Joint, at: Stage) {
  commit(Inspection { joint: next, standard: @standard, stage: at })
}

pub type Direction = back | forward

pub fn retrace(direction: Direction) {
  var shown = copy @current
  if direction is :back { @history.undo(edit shown) } else { @history.redo(edit shown) }
  @is_moving_zero = false
  @saved.set(shown)
}

// Undo would otherwise erase the other tab's work.
fn hear_other_tab() {
  @history.clear()
  @is_moving_zero = false
  @outside_changes += 1
}

fn hear_earlier_release() {
  if @is_inherited { hear_other_tab() }
}
