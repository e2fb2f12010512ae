// The inspection that's under way, which is saved in the browser as it changes.
import json { Json }
import storage
import ./assessment { Assessment }
import ./examples { Example }
import ./joint { Joint, Refusal }
import ./standard { Standard }

pub table Stage | title: Str {
  pipe          | "Pipe"
  repairs       | "Earlier repairs"
  flaws         | "Flaws"
  verdict       | "Verdict"
}

pub data Inspection { joint: Joint, standard: Standard, stage: Stage }
Inspection is Json

const first_visit = Inspection {
  joint: Example.one_depth.joint(),
  standard: Standard {},
  stage: :verdict,
}

live saved = storage.slot("inspection", first_visit)

pub live joint = @saved.value.joint
pub live standard = @saved.value.standard
pub live stage = @saved.value.stage
pub live assessment = Assessment(@joint, @standard)

// A change that's refused leaves the joint as it was.
pub fn change_joint(make_change: fn(edit Joint) fails Refusal) {
  var changed = copy @saved.value
  make_change(edit changed.joint)
  @saved.set(changed)
}

pub fn set_stage(next: Stage) { @saved.set(Inspection { ..@saved.value, stage: next }) }

// The standard stays as it is.
pub fn begin(take next: Joint, at: Stage) {
  @saved.set(Inspection { joint: next, standard: @standard, stage: at })
}
