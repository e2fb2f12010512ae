import ./controls { FormProblem, TextField }
import ./interview
import ./joint { Pipe }

// Standard-weight steel pipe, by its nominal size in inches.
const common_sizes: List<(Int, Pipe)> = [
  (4, Pipe { diameter: 114.3, wall: 6.0 }),
  (6, Pipe { diameter: 168.3, wall: 7.1 }),
  (8, Pipe { diameter: 219.1, wall: 8.2 }),
  (12, Pipe { diameter: 323.9, wall: 9.5 }),
  (16, Pipe { diameter: 406.4, wall: 9.5 }),
  (24, Pipe { diameter: 610.0, wall: 9.5 }),
  (36, Pipe { diameter: 914.0, wall: 9.5 }),
]

pub view PipeStep() {
  live girth: Int? = some(interview.entry.pipe().ring().girth) catch _ { none }

  <form class="step" on.submit={interview.advance(:repairs)}>
    <h2 id="question" tabindex="-1">"Which joint is this?"</h2>
    <p class="why">
      "Wrap a tape round the weld, clockwise from a zero mark. The mark can go anywhere, since the verdict doesn't depend on it."
    </p>
    <TextField
      field={:name}
      label="Weld number (optional)"
      text={interview.entry.name}
      problem={interview.problem}
      on.enter={interview.enter(it => it.name = copy value)}
    />
    <CommonSizes/>
    <div class="fields">
      <TextField
        field={:diameter}
        label="Outside diameter"
        unit="mm"
        text={interview.entry.diameter}
        problem={interview.problem}
        hint={if @girth is some(girth) { "The tape should read {girth} mm" } else { "" }}
        on.enter={interview.enter(it => it.diameter = copy value)}
      />
      <TextField
        field={:wall}
        label="Wall thickness"
        unit="mm"
        text={interview.entry.wall}
        problem={interview.problem}
        hint="Depths are judged against this"
        on.enter={interview.enter(it => it.wall = copy value)}
      />
    </div>
    <FormProblem problem={interview.problem}/>
    <footer>
      <button class="primary">"Next: earlier repairs"</button>
      if interview.is_unfinished {
        <button type="button" class="ghost" on.click={interview.clear()}>"Discard changes"</button>
      }
    </footer>
  </form>
}

view CommonSizes() {
  live typed: Pipe? = some(interview.entry.pipe()) catch _ { none }

  <div class="sizes" role="group" aria-labelledby="sizes-label">
    <span id="sizes-label">"Pick a standard-weight pipe, or type your own"</span>
    for (inches, pipe) in common_sizes key inches {
      <button
        type="button"
        aria-label="{inches} inch"
        aria-pressed={@typed == pipe}
        on.click={interview.enter(
          it => (it.diameter, it.wall) = ("{pipe.diameter}", "{pipe.wall}")
        )}
      >
        <i style.width="{12 + inches}px"></i>
        "{inches}\u{2033}"
      </button>
    }
  </div>
}
