// Small controls that several of the questions share.
import ./entry { Field, Problem }

// A field that keeps whatever is typed. One with a unit is for a measurement.
pub view TextField(
  field: Field,
  label: Str,
  text: Str,
  problem: Problem?,
  unit: Str? = none,
  hint: Str? = none,
  on.enter: Text,
) {
  live is_wrong = problem?.field == field
  live has_note = @is_wrong or hint is not none

  <div class="text-field" class.measure={unit is not none}>
    <label for="field-{field.name}">{label}</label>
    <span class={if unit is none { "unframed" } else { "input" }}>
      <input
        id="field-{field.name}"
        inputmode={if unit is none { none } else { some("decimal") }}
        autocomplete="off"
        aria-invalid={@is_wrong}
        aria-describedby={if @has_note { some("about-{field.name}") } else { none }}
        value={text}
        on.input={on.enter(value)}
      />
      if unit is some(name) { <span>{name}</span> }
    </span>
    <FieldNote field={field} problem={problem} hint={hint}/>
  </div>
}

// What goes under a field: the problem if it's that field's own, or else any hint.
pub view FieldNote(field: Field, problem: Problem?, hint: Str? = none) {
  if problem is some(it) and it.field == field {
    <small id="about-{field.name}" class="field-error" role="alert">{it.message}</small>
  } else if hint is some(text) {
    <small id="about-{field.name}" class="muted">{text}</small>
  }
}

pub view FormProblem(problem: Problem?) {
  if problem is some(it) and it.field is :whole_form {
    <p class="alert warning" role="alert">{it.message}</p>
  }
}

// A form's button. The first click of a double click empties the form, so the second is ignored.
pub view Submit(children: view(), ...button) {
  <button on.click={if event.click_count >= 2 { event.prevent_default() }} ...>
    children()
  </button>
}
