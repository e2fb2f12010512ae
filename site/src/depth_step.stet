// Asks for one depth, and shows what hangs on the answer.
import ./assessment { Assessment }
import ./controls { FormProblem, Submit, TextField }
import ./entry { read_depth }
import ./finding { Finding }
import ./interview
import ./joint { Reading, Wall }
import ./stakes { Outlook, stakes_of }
import ./wording { headline, length_text, span, tone }

table shallow_fate(outlook: Outlook) -> Str {
  :stays       => "stays"
  :may_stay    => "may stay"
  :goes_anyway => "goes with a repair"
}

fn deep_fate(outlook: Outlook) -> Str {
  if outlook is :goes_anyway { "needs its own margins" } else { "goes" }
}

pub view DepthStep(found: Assessment, finding: Finding) {
  live flaw = finding.flaw
  live wall = found.joint.pipe.wall
  live limits = found.standard.limits(@flaw.kind)
  live stakes = stakes_of(found, @flaw)
  live reading: Reading? = some(read_depth(interview.depth, @wall)) catch _ { none }

  <form class="step" on.submit={interview.record_depth(@flaw.number)}>
    <h2 id="question" tabindex="-1">"How deep is flaw {@flaw.number}?"</h2>
    <p class="why">
      "The {@flaw.kind.label.lower_ascii()} ({span(found.joint.ring(), @flaw.arc)}) {length_text(found, finding)}. "
      "That's over the {@limits.any_depth_up_to} mm that passes at any depth, so clause 5 allows it {@limits.deepest}% of the {@wall} mm wall."
    </p>
    <WallSection
      class="kind-{@flaw.kind.name}"
      wall={@wall}
      limit={@stakes.limit}
      reading={@reading}
    />
    <dl class="stakes">
      <Stake
        label="Up to {@stakes.limit} mm, it {shallow_fate(@stakes.outlook)}"
        outcome={@stakes.if_within}
      />
      <Stake label="Any deeper, it {deep_fate(@stakes.outlook)}" outcome={@stakes.if_deeper}/>
    </dl>
    <TextField
      field={:depth}
      label="Depth"
      unit="mm"
      text={interview.depth}
      problem={interview.problem}
      hint="How much of the wall it takes up"
      on.enter={interview.enter_depth(@flaw.number, value)}
    />
    <FormProblem problem={interview.problem}/>
    <footer>
      <Submit class="primary">"Record depth"</Submit>
      <button type="button" on.click={interview.assume_the_worst(@flaw.number)}>
        "Can't measure it: assume the worst"
      </button>
      if not interview.depth.is_empty() {
        <button type="button" class="ghost" on.click={interview.clear()}>"Discard"</button>
      }
    </footer>
  </form>
}

view Stake(label: Str, outcome: Assessment) {
  <div class={tone(outcome.verdict)}>
    <dt>{label}</dt>
    <dd>
      match outcome.verdict {
        :needs_depth => "Another depth needed"
        :repair(_) => "Repair {outcome.to_grind.length()} mm"
        else => "{headline(outcome.verdict)}"
      }
    </dd>
  </div>
}

// A slice through the wall, in which the typed depth is drawn to scale against the limit.
view WallSection(wall: Wall, limit: Reading, reading: Reading?, ...svg) {
  fn level(depth: Reading) -> F64 { 14.0 + 72.0 * F64(depth.units) / F64(wall.units) }

  <svg class="wall" viewBox="0 0 440 96" role="img" aria-label="A slice through the wall" ...>
    <rect class="steel" y="14" width="330" height="72"/>
    <path class="weld" d="M105 14Q165 -6 225 14L178 86Q165 96 152 86Z"/>
    if reading is some(depth) { <path class="notch" d="M213 14L225 {level(depth)}L237 14Z"/> }
    <path class="limit" d="M0 {level(limit)}H336"/>
    <text class="limit-label" x="342" y={min(level(limit), 70.0)}>"Limit {limit} mm"</text>
    <text x="342" y="86">"Wall {wall} mm"</text>
  </svg>
}
