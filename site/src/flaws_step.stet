import ./arc_fields { ArcFields }
import ./controls { FieldNote, FormProblem, Submit }
import ./inspection
import ./interview
import ./standard { Kind }

pub view FlawsStep() {
  live is_begun = interview.is_unfinished or interview.amended is not none

  <form class="step" on.submit={interview.record_flaw()}>
    <h2 id="question" tabindex="-1">
      if interview.amended is some(flaw) {
        "What should flaw {flaw.number} be?"
      } else {
        "What kind is flaw {inspection.joint.next_number}?"
      }
    </h2>
    <Kinds/>
    <ArcFields/>
    <FormProblem problem={interview.problem}/>
    <p class="receipt" role="status">{interview.receipt}</p>
    <footer>
      <Submit class.primary={@is_begun}>"Record flaw"</Submit>
      if @is_begun {
        <button type="button" class="ghost" on.click={interview.clear()}>"Discard"</button>
      } else {
        <button type="button" class="primary end" on.click={interview.advance(:verdict)}>
          if inspection.joint.flaws.is_empty() { "There are no flaws" } else { "That's every flaw" }
        </button>
      }
    </footer>
  </form>
}

// Each kind as it looks on a radiograph of the weld, which runs from left to right.
table sketch(kind: Kind) -> Str {
  :crack       => "M6 22l7-7 4 6 7-9 4 7 5-3 5 4"
  :fusion      => "M6 12h14m4 0h14"
  :penetration => "M5 17h34M5 19h34"
  :slag        => "M7 17q4-4 8 0t6 1m6-2q4 4 10 1"
  :porosity    => "M10 15h1M17 22h1M20 12h1M26 18h1M33 13h1M34 23h1"
  :undercut    => "M6 7q4 4 8 1t8 1 8 0 8-2"
}

view Kinds() {
  <div class="kinds" role="radiogroup" aria-label="Kind of flaw">
    for kind in Kind.all {
      <label class="kind-{kind.name}">
        <input
          type="radio"
          name="kind"
          id={if Int(kind) == 0 { "field-kind" } else { "field-kind-{kind.name}" }}
          aria-label={kind.label}
          checked={interview.entry.kind == kind}
          on.change={interview.enter(it => it.kind = kind)}
        />
        <svg viewBox="0 0 44 36" aria-hidden="true">
          <rect y="7" width="44" height="22"/>
          <path d={sketch(kind)}/>
        </svg>
        <span><b>{kind.label}</b><small>{kind.description}</small></span>
      </label>
    }
  </div>
  <FieldNote field={:kind} problem={interview.problem}/>
}
