// The standard in full, with a field for each of its limits.
import fields
import extra/data_table
import widgets/toasts
import ./entry { read_whole_number }
import ./inspection
import ./interview
import ./setting { Setting, settings_of }
import ./standard { Clause, GrindOut, Kind, Limits, Standard }
import ./wording { clause_text, headline, tone }

pub view Clauses() {
  live verdict = inspection.assessment.verdict
  live is_sample = inspection.standard == Standard {}

  <section id="standard" class="panel full-width {tone(@verdict)}">
    <header>
      <hgroup>
        <h2>
          if @is_sample { "The sample standard" } else { "Your edited standard" }
        </h2>
        <p>
          "The sample isn't a published code. Set each limit from your own before you rely on a verdict."
        </p>
      </hgroup>
      <p class="outcome" role="status">
        if inspection.stage is :verdict { "With these limits: " } else { "So far: " } <b>
          {headline(@verdict)}
        </b>
      </p>
      <button disabled={@is_sample} on.click={interview.change_standard(it => it = Standard {})}>
        "Restore the sample"
      </button>
    </header>
    <ol class="clauses">
      for clause in Clause.all {
        <li class.deciding={inspection.stage is :verdict and clause == @verdict.clause()}>
          <h3>"{clause.number()}. {clause.title}"</h3>
          <p>{clause_text(clause, inspection.standard)}</p>
          <div class="settings"><Settings clause={clause}/></div>
        </li>
      }
    </ol>
    <h3>"Limits for each kind"</h3>
    <KindLimits/>
  </section>
}

view Settings(clause: Clause) {
  for index, setting in settings_of(clause) key index {
    <label>{setting.label()} <SettingField setting={setting}/></label>
  }
  if clause is :stretch { <GrindOutField/> }
  if clause is :forbidden {
    <small>"To forbid a kind, set its longest to 0 below."</small>
  }
  if clause is :length | :depth { <small>"The limits for each kind are below."</small> }
}

view GrindOutField() {
  <label class="choice">
    "Grind out"
    <select
      aria-label="Grind out"
      value={inspection.standard.grind_out}
      on.change={interview.change_standard(it => it.grind_out = value)}
    >
      for choice in GrindOut.all { <option value={choice.name}>{choice.label}</option> }
    </select>
  </label>
}

data Row { kind: Kind, limits: Limits }
Row is fields.Fields

const columns = [
  data_table.column("kind", "Kind", sortable: false),
  data_table.column("longest", "Longest", has_data: false),
  data_table.column("any_depth", "Any depth up to", has_data: false),
  data_table.column("deepest", "Deepest beyond that", has_data: false),
]

view KindLimits() {
  live rows = Kind.all.map(kind => Row { kind, limits: inspection.standard.limits(kind) })
  live table = data_table.table(@rows, row => row.kind.name, columns)

  <data_table.Table table={@table} label="Limits for each kind">
    view cell(row, field) {
      <LimitCell kind={row.kind} limits={row.limits} field={field}/>
    }
  </data_table.Table>
}

view LimitCell(kind: Kind, limits: Limits, field: Str) {
  match field {
    "kind" => <span class="kind kind-{kind.name}">{kind.label}</span>
    "longest" => <SettingField setting={:longest(kind)}/>
    _ if limits.longest == 0 => <span class="muted">"Forbidden"</span>
    "any_depth" => <SettingField setting={:any_depth_up_to(kind)}/>
    _ if limits.any_depth_up_to >= limits.longest => <span class="muted">
      "Depth never matters"
    </span>
    else => <SettingField setting={:deepest(kind)}/>
  }
}

// An entry that's refused goes back to the limit in force, so the page never shows any other.
view SettingField(setting: Setting) {
  live shown: Text = "{setting.value_in(inspection.standard)}"

  fn enter(text: Str) {
    if read_whole_number(text, setting.least, setting.most) is some(number) {
      interview.change_standard(it => setting.set_in(edit it, number))
    } else {
      toasts.show(
        "“{setting.label()}” has to be a whole number from {setting.least} to {setting.most}.",
        kind: :error,
      )
    }
  }

  // A browser picks the next field before it reports a change, and a limit can make fields come
  // and go. If a typed depth holds the limit back, the focus has gone to its question instead.
  fn enter_before_tab(text: Str, key: KeyEvent) {
    number = read_whole_number(text, setting.least, setting.most) else return
    if text == @shown { return }
    enter(text)
    if setting.value_in(inspection.standard) != number { key.prevent_default() }
  }

  <span class="input">
    <input
      inputmode="numeric"
      aria-label={setting.label()}
      value={@shown}
      on.change={enter(value)}
      on.keydown.tab={enter_before_tab(value, event)}
    />
    <span>{setting.unit}</span>
  </span>

  // The field may hold something that hasn't been entered yet, so it's never printed.
  <span class="in-force">"{@shown} {setting.unit}"</span>
}
