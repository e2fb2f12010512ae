import ./controls { FormProblem, Measure }
import ./interview

pub view PipeStep() {
  live girth: Int? = some(interview.entry.pipe().ring().girth) catch _ { none }

  <form class="step" on.submit={interview.advance(:repairs)}>
    <h2 id="question" tabindex="-1">"Which joint is this?"</h2>
    <p class="why">
      "Wrap a tape round the weld, clockwise from a zero mark. The mark can go anywhere, since the verdict doesn't depend on it."
    </p>
    <label>
      "Weld number (optional)"
      <input
        maxlength="20"
        autocomplete="off"
        value={interview.entry.name}
        on.input={interview.enter(it => it.name = copy value)}
      />
    </label>
    <div class="fields">
      <Measure
        field={:diameter}
        label="Outside diameter"
        text={interview.entry.diameter}
        problem={interview.problem}
        hint={if @girth is some(girth) { "The tape should read {girth} mm" } else { "" }}
        on.enter={interview.enter(it => it.diameter = copy value)}
      />
      <Measure
        field={:wall}
        label="Wall thickness"
        text={interview.entry.wall}
        problem={interview.problem}
        hint="Depths are judged against this"
        on.enter={interview.enter(it => it.wall = copy value)}
      />
    </div>
    <FormProblem problem={interview.problem}/>
    <footer>
      <button class="primary">"Next: earlier repairs"</button>
      if interview.is_unfinished {
        <button type="button" class="ghost" on.click={interview.clear()}>"Discard changes"</button>
      }
    </footer>
  </form>
}
