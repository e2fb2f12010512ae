// The question that's open, and what has been typed in answer to it but not yet recorded.
import ./entry { Entry, Problem, explain }
import ./inspection { Stage }
import ./joint { Joint, Refusal }
import ./ring { Arc }
import ./wording { flaws_named }

var typed: Entry? = none
pub var problem: Problem? = none

// Says what was last recorded, until the next thing is typed.
pub var receipt = ""

live untouched = Entry.untouched(inspection.joint)
pub live entry = @typed else @untouched
pub live is_unfinished = @entry != @untouched
pub live draft: Arc? = some(@entry.arc(inspection.joint.ring())) catch _ { none }

pub fn enter(make_change: fn(edit Entry)) {
  var changed = copy @entry
  make_change(edit changed)
  (@typed, @problem, @receipt) = (changed, none, "")
}

pub fn clear() { (@typed, @problem, @receipt) = (none, none, "") }

// Returns false, with the problem on show, if the answer can't be recorded.
fn record(make_change: fn(edit Joint) fails Problem | Refusal) -> Bool {
  var changed = copy inspection.joint
  make_change(edit changed) catch failure {
    complain(match failure {
      Problem(it) => it
      Refusal(it) => explain(it)
    })

    return false
  }

  inspection.change_joint(it => it = copy changed)
  clear()
  true
}

fn complain(take it: Problem) {
  Window.focus(if it.field is :whole_form { "question" } else { "field-{it.field.name}" })
  @problem = it
}

fn record_pipe() -> Bool {
  record(joint => {
    joint.set_pipe(@entry.pipe())
    joint.name = @entry.weld_name()
  })
}

pub fn record_earlier_repair() {
  if record(joint => joint.add_earlier_repair(@entry.arc(joint.ring()))) {
    Window.focus("field-start")
  }
}

pub fn remove_earlier_repair(arc: Arc) {
  inspection.change_joint(it => it.remove_earlier_repair(arc))
}

pub fn record_flaw() {
  number = inspection.joint.next_number
  if not record(joint => joint.add_flaw(@entry.chosen_kind(), @entry.arc(joint.ring()))) { return }
  @receipt = receipt_for(number)
  Window.focus("question")
}

fn receipt_for(number: Int) -> Text {
  found = inspection.assessment
  finding = found.findings.first_where(it => it.flaw.number == number) else return ""
  neighbors = found.neighbors(finding)
  if neighbors.is_empty() { return "Flaw {number} is recorded." }
  "Flaw {number} is recorded. With {flaws_named(neighbors)}, it acts as one flaw of {finding.group.length} mm."
}

// No question is left while it has an answer that wasn't recorded, so a verdict can't overlook one.
fn can_leave() -> Bool {
  if not @is_unfinished { return true }
  if inspection.stage is :pipe { return record_pipe() }
  complain(Problem {
    field: :whole_form,
    message: "This one isn't recorded yet. Record it or discard it first.",
  })

  false
}

pub fn go_to(stage: Stage) {
  if stage == inspection.stage or not can_leave() { return }
  clear()
  inspection.set_stage(stage)
}

// Goes on by a button, which the next question replaces, so the focus has to go along.
pub fn advance(stage: Stage) {
  go_to(stage)
  if inspection.stage == stage { Window.focus("question") }
}

pub fn begin(take joint: Joint, at: Stage) {
  clear()
  inspection.begin(joint, at)
}
