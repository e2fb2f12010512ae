import icons { Icon }
import ./arc_fields { ArcFields }
import ./controls { FormProblem, Submit }
import ./inspection
import ./interview
import ./wording { span }

pub view RepairsStep() {
  live ring = inspection.joint.ring()
  live repairs = inspection.joint.earlier_repairs

  <form class="step" on.submit={interview.record_earlier_repair()}>
    <h2 id="question" tabindex="-1">"Has this weld been repaired before?"</h2>
    <p class="why">
      "Earlier repairs count toward the {inspection.assessment.job.repair_allowance} mm that may be repaired before the weld has to be cut out."
    </p>
    <ArcFields/>
    <FormProblem problem={interview.problem}/>
    if not @repairs.is_empty() {
      <h3 aria-live="polite">
        "Repaired so far: {inspection.joint.repaired_earlier().length()} mm"
      </h3>
      <ul class="list earlier-repairs" tabindex="-1" aria-label="Repairs on record">
        for arc in @repairs key (arc.start, arc.length) {
          <li>
            <div><span>{span(@ring, arc)}</span><small>"{arc.length} mm long"</small></div>
            <button
              type="button"
              class="ghost icon"
              aria-label="Remove repair {span(@ring, arc)}"
              on.click={interview.remove_earlier_repair(arc)}
            >
              <Icon name={icons.trash_2}/>
            </button>
          </li>
        }
      </ul>
    }
    <footer>
      <Submit class.primary={interview.is_unfinished}>"Record repair"</Submit>
      if interview.is_unfinished {
        <button type="button" class="ghost" on.click={interview.clear()}>"Discard"</button>
      } else {
        <button type="button" class="primary end" on.click={interview.advance(:flaws)}>
          if @repairs.is_empty() { "No, never" } else { "That's all of them" }
        </button>
      }
    </footer>
  </form>
}
