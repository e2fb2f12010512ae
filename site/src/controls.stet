// Small controls that several of the questions share.
import ./entry { Field, Problem }

// A field for a measurement. It keeps whatever is typed, and shows the problem if that's its own.
pub view Measure(
  field: Field,
  label: Str,
  text: Str,
  problem: Problem?,
  hint: Str = "",
  on.enter: Text,
) {
  live message = if problem is some(it) and it.field == field { some(it.message) } else { none }

  <div class="measure">
    <label for="field-{field.name}">{label}</label>
    <span class="input">
      <input
        id="field-{field.name}"
        inputmode="decimal"
        autocomplete="off"
        aria-invalid={@message is not none}
        aria-describedby="about-{field.name}"
        value={text}
        on.input={on.enter(value)}
      />
      <span>"mm"</span>
    </span>
    if @message is some(message) {
      <small id="about-{field.name}" class="field-error" role="alert">{message}</small>
    } else {
      <small id="about-{field.name}" class="muted">{hint}</small>
    }
  </div>
}

pub view FormProblem(problem: Problem?) {
  if problem is some(it) and it.field is :whole_form {
    <p class="alert warning" role="alert">{it.message}</p>
  }
}

// A form's button. The first click of a double click empties the form, so the second is ignored.
pub view Submit(children: view(), ...button) {
  <button on.click={if event.click_count >= 2 { event.prevent_default() }} ...>
    children()
  </button>
}

// Screen readers and the keyboard carry on from the new question.
pub fn focus_question() { Window.focus("question") }
