// The question that's open, and what has been typed in answer to it but not yet recorded.
import router
import widgets/dialog
import widgets/toasts
import ./assessment { Assessment }
import ./entry { Entry, Problem, explain, read_depth }
import ./inspection { Direction, Stage }
import ./joint { Flaw, Joint, Refusal }
import ./ring { Arc, Mm }
import ./standard { Standard }
import ./wording { flaws_named }

var typed: Entry? = none

// The number of the flaw that's being changed, or none for a new one.
var amending: Int? = none

// A depth is kept apart from the entry, since it's for one flaw and isn't measured from zero.
data TypedDepth { flaw: Int, text: Text }

var typed_depth: TypedDepth? = none

pub var problem: Problem? = none

data Recorded { flaw: Int, lost_depth: Bool }

// The flaw that was last recorded, until the next thing is typed.
var just_recorded: Recorded? = none

pub live receipt: Text = if @just_recorded is some(recorded) {
  receipt_for(inspection.assessment, recorded)
} else {
  ""
}

pub live amended: Flaw? = if @amending is some(number) {
  inspection.joint.flaw(number)
} else {
  none
}

live untouched = Entry.untouched(inspection.joint, amended: @amended)
pub live entry = @typed else @untouched
pub live is_unfinished = @entry != @untouched
live has_unrecorded = @is_unfinished or @typed_depth is not none
pub live draft: Arc? = some(@entry.arc(inspection.joint.ring())) catch _ { none }
pub live depth: Text = @typed_depth?.text else ""

// A typed depth is always on show, under the question that it was typed for.
tested claim if @typed_depth is some(it) {
  inspection.stage is :verdict and inspection.assessment.question()?.flaw.number == it.flaw
}

pub fn enter(make_change: fn(edit Entry)) {
  var changed = copy @entry
  make_change(edit changed)
  (@typed, @problem, @just_recorded) = (changed, none, none)
}

pub fn enter_depth(flaw: Int, text: Str) {
  @typed_depth = if text.is_empty() { none } else { TypedDepth { flaw, text } }
  @problem = none
}

pub fn clear() {
  (@typed, @typed_depth, @amending, @problem, @just_recorded) = (none, none, none, none, none)
}

// Returns false, with the problem on show, if the answer can't be recorded.
fn record(make_change: fn(edit Joint) fails Problem | Refusal) -> Bool {
  var changed = copy inspection.joint
  make_change(edit changed) catch failure {
    complain(match failure {
      Problem(it) => it
      Refusal(it) => explain(it)
    })

    return false
  }

  inspection.change_joint(it => it = copy changed)
  clear()
  true
}

fn complain(take it: Problem) {
  if it.field is :whole_form { focus_question() } else { Window.focus("field-{it.field.name}") }
  @problem = it
}

// Screen readers and the keyboard carry on from the new question.
pub fn focus_question() { Window.focus("question") }

fn record_pipe() -> Bool {
  record(joint => {
    joint.name = @entry.weld_name()
    joint = joint.with_pipe(@entry.pipe())
  })
}

pub fn record_earlier_repair() {
  if record(joint => joint.add_earlier_repair(@entry.arc(joint.ring()))) {
    Window.focus("field-start")
  }
}

pub fn remove_earlier_repair(arc: Arc) {
  inspection.change_joint(it => it.remove_earlier_repair(arc))
}

pub fn record_flaw() {
  number = @amended?.number else inspection.joint.next_number
  had_depth = has_depth(number)
  is_recorded = record(joint => {
    (kind, arc) = (@entry.chosen_kind(), @entry.arc(joint.ring()))
    if @amended is none { joint.add_flaw(kind, arc) } else { joint.amend_flaw(number, kind, arc) }
  })

  if not is_recorded { return }
  @just_recorded = Recorded { flaw: number, lost_depth: had_depth and not has_depth(number) }
  focus_question()
}

fn has_depth(number: Int) -> Bool {
  inspection.joint.flaw(number) is some(flaw) and flaw.depth is not :unknown
}

pub fn record_depth(number: Int) {
  if record(joint => joint.set_depth(number, :measured(read_depth(@depth, joint.pipe.wall)))) {
    focus_question()
  }
}

pub fn assume_the_worst(number: Int) {
  if record(joint => joint.set_depth(number, :unmeasurable)) { focus_question() }
}

pub fn amend_flaw(number: Int) {
  if not can_leave() { return }
  clear()
  inspection.set_stage(:flaws)
  @amending = number
  focus_question()
}

pub fn remove_flaw(number: Int) {
  if @amending == number or @typed_depth?.flaw == number { clear() }
  var changed = copy inspection.joint
  changed.remove_flaw(number)
  if not can_change_to(changed, inspection.standard) { return }
  (@problem, @just_recorded) = (none, none)
  inspection.change_joint(it => it = copy changed)
}

pub fn change_standard(make_change: fn(edit Standard)) {
  var changed = copy inspection.standard
  make_change(edit changed)
  if not can_change_to(inspection.joint, changed) { return }
  @problem = none
  inspection.set_standard(changed)
}

// The depth is asked for again, if it still matters.
pub fn forget_depth(number: Int) {
  if not can_leave() { return }
  inspection.change_joint(it => it.set_depth(number, :unknown))
  advance(:verdict)
}

fn receipt_for(found: Assessment, recorded: Recorded) -> Text {
  finding = found.job.findings.first_where(it => it.flaw.number == recorded.flaw) else return ""
  neighbors = found.neighbors(finding)
  var text = "Flaw {recorded.flaw} is recorded."
  if recorded.lost_depth {
    text.add(" Its depth was cleared, since the flaw has changed.")
  }

  if not neighbors.is_empty() {
    text.add(" With {flaws_named(neighbors)}, it acts as one flaw of {finding.group.length} mm.")
  }

  text
}

// No question is left while it has an answer that wasn't recorded, so a verdict can't overlook one.
fn can_leave() -> Bool {
  if not @has_unrecorded { return true }
  if inspection.stage is :pipe { return record_pipe() }
  hold_question()
  false
}

// Which depth is asked for hangs on the other flaws and on the standard, so changing those can be a
// way of leaving the question.
fn can_change_to(joint: Joint, standard: Standard) -> Bool {
  number = @typed_depth?.flaw else return true
  if Assessment(joint, standard).question()?.flaw.number == number { return true }
  hold_question()
  false
}

fn hold_question() {
  complain(Problem {
    field: :whole_form,
    message: "This one isn't recorded yet. Record it or discard it first.",
  })
}

pub fn go_to(stage: Stage) {
  if stage == inspection.stage or not can_leave() { return }
  clear()
  inspection.set_stage(stage)
}

// Goes on by a button, which the next question replaces, so the focus has to go along.
pub fn advance(stage: Stage) {
  go_to(stage)
  if inspection.stage == stage { focus_question() }
}

pub fn begin(take joint: Joint, at: Stage) {
  clear()
  inspection.begin(joint, at)
}

// What's typed was measured against the joint as it stood, so it can't outlast a jump to another.
pub action retrace(direction: Direction) {
  skip if running

  if @has_unrecorded {
    detail = "It isn't recorded yet, and {if direction is :back { "Undo" } else { "Redo" }} would clear it for good."
    if not await dialog.confirm("Discard what you've typed?", detail: detail, accept: "Discard") {
      return
    }
  }

  clear()
  inspection.retrace(direction)
}

task follow_other_tabs {
  restart on inspection.outside_changes

  if @typed is not none or @typed_depth is not none {
    toasts.show("The weld was changed in another tab, so your entry was cleared.", kind: :warning)
  }

  clear()
}

task warn_before_leaving {
  run while @has_unrecorded or inspection.is_unsaved

  await router.ask_before_leaving("Leave, and lose what hasn't been saved?")
}

// The mark stays put while an entry is unfinished, since that was measured from it.
pub fn move_zero(place: Mm) {
  if @is_unfinished { return }
  @typed = none
  inspection.move_zero(place)
}
