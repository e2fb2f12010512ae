// The end of the interview: any depths that matter, one at a time, and then the verdict.
import icons { Icon }
import ./assessment { Assessment, repair_allowance }
import ./depth_step { DepthStep }
import ./fate { removed_by }
import ./ring { Arc }
import ./wording {
  citation, clause_text, flaws_named, headline, joint_facts, reason, section_letter, span, tone,
}

pub view VerdictStep(found: Assessment) {
  if found.question() is some(finding) {
    <DepthStep key={finding.flaw.number} found={found} finding={finding}/>
  } else {
    <Ruling found={found}/>
  }
}

view Ruling(found: Assessment) {
  live clause = found.verdict.clause()

  <div class="step {tone(found.verdict)}">
    <h2 id="question" class="verdict" tabindex="-1">{headline(found.verdict)}</h2>
    <p class="reason">{reason(found)}</p>
    <blockquote>
      <cite>{citation(@clause)}</cite>
      <p>{clause_text(@clause, found.standard)}</p>
    </blockquote>
    if found.verdict is :repair(_) {
      <ol class="sections" aria-label="Sections to grind out">
        for index, arc in found.to_grind.runs() key index {
          <Section found={found} index={index} arc={arc}/>
        }
      </ol>
    }
    if found.joint.slid > 0 and not found.joint.is_blank() {
      <p class="moved-zero">
        "These readings are from a zero mark {found.joint.slid} mm clockwise of the one that was last measured from."
      </p>
    }
    <div class="gauges">
      <Gauge
        label="Flaws in the worst {found.survey.length} mm"
        used={found.survey.worst()?.load else 0}
        allowed={found.standard.stretch_allowance}
      />
      <Gauge
        label="Repairs, with earlier ones"
        used={found.repaired}
        allowed={repair_allowance(found.joint.ring(), found.standard.repair_share)}
      />
    </div>
    <footer>
      <small class="facts">{joint_facts(found.joint)}</small>
      <button on.click={Window.print()}><Icon name={icons.printer}/>"Print report"</button>
    </footer>
  </div>
}

view Section(found: Assessment, index: Size, arc: Arc) {
  ring = found.joint.ring()
  removed = removed_by(found.joint, arc)

  <li>
    <b>{section_letter(index)}</b>
    <div>
      <strong>"Grind out {span(ring, arc)}"</strong>
      <small>
        "{arc.length} mm long, and removes {flaws_named(removed.map(flaw => flaw.number))}"
      </small>
    </div>
  </li>
}

// The bar is full at whichever is more, and has a tick at what's allowed.
view Gauge(label: Str, used: Int, allowed: Int) {
  full = F64(max(max(used, allowed), 1))

  <div class="gauge" class.over={used > allowed}>
    <small>{label}</small>
    <p><strong>"{used} mm"</strong> " of {allowed} allowed"</p>
    <div class="bar">
      <span style.width="{100.0 * F64(used) / full}%"></span>
      <i style.left="{100.0 * F64(allowed) / full}%"></i>
    </div>
  </div>
}
