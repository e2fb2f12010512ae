// Every flaw on record, with what the standard makes of it.
import fields
import icons { Icon }
import extra/data_table
import ./assessment { Assessment }
import ./fate { Fate, fates }
import ./finding { Finding }
import ./interview
import ./joint { max_entries }
import ./standard { Kind }
import ./wording { citation, flaws_named }

data Row {
  number: Int,
  kind: Kind,
  start: Int,
  length: Int,
  acts_as: Int,
  neighbors: Text,
  depth: Text,
  has_depth: Bool,
  result: Text,
  standing: Standing,
}

Row is fields.Fields

table Standing | tone: Literal {
  passes       | "success"
  rejected     | "danger"
  open         | "warning"
  moot         | "muted"
}

fn row_for(found: Assessment, finding: Finding, fate: Fate) -> Row {
  (flaw, neighbors) = (finding.flaw, found.neighbors(finding))
  (standing, outcome) = outcome_of(fate)
  Row {
    number: flaw.number,
    kind: flaw.kind,
    start: flaw.arc.start,
    length: flaw.arc.length,
    acts_as: finding.group.length,
    neighbors: if neighbors.is_empty() { "" } else { ", with {flaws_named(neighbors)}" },
    depth: match flaw.depth {
      :measured(reading) => "{reading} mm"
      :unmeasurable => "Worst assumed"
      :unknown => if fate is :awaits_depth { "To be measured" } else { "Not needed" }
    },
    has_depth: flaw.depth is not :unknown,
    result: outcome,
    standing,
  }
}

fn outcome_of(fate: Fate) -> (Standing, Text) {
  match fate {
    :rejected(clause) => (:rejected, "Rejected: {citation(clause).lower_ascii()}")
    :awaits_depth => (:open, "Waits for its depth")
    :goes_with_weld => (:moot, "Goes with the weld")
    :goes_with_repair => (:moot, "Goes with a repair")
    :passes => (:passes, "Passes")
    :passes_after_repair => (:passes, "Passes after the repair")
  }
}

fn rows_for(found: Assessment) -> List<Row> {
  each_fate = fates(found)
  List.filled_by(
    each_fate.size,
    index => row_for(found, found.job.findings[index], each_fate[index]),
  )
}

const columns = [
  data_table.column("number", "Flaw"),
  data_table.column("start", "Starts at"),
  data_table.column("length", "Length"),
  data_table.column("acts_as", "Acts as"),
  data_table.column("depth", "Depth", sortable: false),
  data_table.column("result", "Result"),
  data_table.actions_column("Actions", width: 96),
]

pub view FlawLog(found: Assessment) {
  // One page has room for every flaw.
  var query = data_table.Query { page_size: max_entries }
  live rows = rows_for(found)
  live table =
    data_table.table(@rows, row => "{row.number}", columns, @query, on.query: @query = value)

  <section class="panel full-width log" tabindex="-1">
    <h2>"Flaws on record"</h2>
    <data_table.Table table={@table} label="Flaws on record" empty="No flaws have been recorded.">
      view cell(row, field) { <Cell row={row} field={field}/> }
    </data_table.Table>
  </section>
}

view Cell(row: Row, field: Str) {
  match field {
    "number" => <span class="flaw-name">
      <b class="kind-{row.kind.name}">"{row.number}"</b> " {row.kind.label}"
    </span>
    "start" => "{row.start} mm"
    "length" => "{row.length} mm"
    "acts_as" => <span>"{row.acts_as} mm" <small class="muted">{row.neighbors}</small></span>
    "depth" => <DepthCell row={row}/>
    "result" => <span class="status {row.standing.tone}">{row.result}</span>
    else => <Actions number={row.number}/>
  }
}

view DepthCell(row: Row) {
  <span class="depth" class.muted={not row.has_depth}>
    {row.depth}
    if row.has_depth {
      <button
        class="ghost icon small"
        aria-label="Measure flaw {row.number} again"
        data-tip="Measure again"
        on.click={interview.forget_depth(row.number)}
      >
        <Icon name={icons.rotate_ccw}/>
      </button>
    }
  </span>
}

view Actions(number: Int) {
  <span class="actions">
    <button
      class="ghost icon small"
      aria-label="Change flaw {number}"
      data-tip="Change"
      on.click={interview.amend_flaw(number)}
    >
      <Icon name={icons.pencil}/>
    </button>
    <button
      class="ghost icon small"
      aria-label="Remove flaw {number}"
      data-tip="Remove"
      on.click={interview.remove_flaw(number)}
    >
      <Icon name={icons.trash_2}/>
    </button>
  </span>
}
