// The two questions that place a flaw or an earlier repair on the ring.
import ./controls { TextField }
import ./inspection
import ./interview
import ./wording { span }

pub view ArcFields() {
  <div class="fields">
    <TextField
      field={:start}
      label="Where does it start?"
      unit="mm"
      text={interview.entry.start}
      problem={interview.problem}
      hint="Clockwise from zero, or drag on the ring"
      on.enter={interview.enter(it => it.start = copy value)}
    />
    <TextField
      field={:length}
      label="How long is it?"
      unit="mm"
      text={interview.entry.length}
      problem={interview.problem}
      hint={
        if interview.draft is some(arc) {
          "Runs {span(inspection.joint.ring(), arc)}"
        } else {
          "Along the weld, rounded up"
        }
      }
      on.enter={interview.enter(it => it.length = copy value)}
    />
  </div>
}
