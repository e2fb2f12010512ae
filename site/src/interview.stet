// The question that's open, and what has been typed in answer to it but not yet recorded.
import ./entry { Entry, Problem, explain }
import ./inspection { Stage }
import ./joint { Joint, Refusal }

var typed: Entry? = none
pub var problem: Problem? = none

live untouched = Entry.untouched(inspection.joint)
pub live entry = @typed else @untouched
pub live is_unfinished = @entry != @untouched

pub fn enter(make_change: fn(edit Entry)) {
  var changed = copy @entry
  make_change(edit changed)
  (@typed, @problem) = (changed, none)
}

pub fn clear() { (@typed, @problem) = (none, none) }

// Returns false, with the problem on show, if the answer can't be recorded.
fn record(make_change: fn(edit Joint) fails Problem | Refusal) -> Bool {
  var changed = copy inspection.joint
  make_change(edit changed) catch failure {
    complain(match failure {
      Problem(it) => it
      Refusal(it) => explain(it)
    })

    return false
  }

  inspection.change_joint(it => it = copy changed)
  clear()
  true
}

fn complain(take it: Problem) {
  Window.focus(if it.field is :whole_form { "question" } else { "field-{it.field.name}" })
  @problem = it
}

fn record_pipe() -> Bool {
  record(joint => {
    joint.set_pipe(@entry.pipe())
    joint.name = @entry.weld_name()
  })
}

// No question is left while it has an answer that wasn't recorded, so a verdict can't overlook one.
pub fn go_to(stage: Stage) -> ignorable Bool {
  if @is_unfinished and not record_pipe() { return false }
  clear()
  inspection.set_stage(stage)
  true
}

pub fn begin(take joint: Joint, at: Stage) {
  clear()
  inspection.begin(joint, at)
}
