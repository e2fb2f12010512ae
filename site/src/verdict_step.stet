// The end of the interview: any depths that matter, one at a time, and then the verdict.
import icons { Icon }
import ./assessment { Assessment, repair_allowance }
import ./depth_step { DepthStep }
import ./fate { removed_by, repaired_before }
import ./joint { Joint }
import ./ring { Arc }
import ./wording {
  citation, clause_text, flaws_named, headline, joint_facts, reason, section_letter, span, tone,
}

pub view VerdictStep(found: Assessment) {
  if found.question() is some(finding) {
    <DepthStep key={finding.flaw.number} found={found} finding={finding}/>
  } else {
    <Ruling found={found}/>
  }
}

view Ruling(found: Assessment) {
  live clause = found.verdict.clause()

  <div class="step {tone(found.verdict)}">
    <h2 id="question" class="verdict" tabindex="-1">{headline(found.verdict)}</h2>
    <p class="reason">{reason(found)}</p>
    <blockquote>
      <cite>{citation(@clause)}</cite>
      <p>{clause_text(@clause, found.standard)}</p>
    </blockquote>
    if found.verdict is :repair(_) {
      <RepairSections joint={found.joint} sections={found.to_grind.runs()}/>
    }
    if found.joint.slid > 0 and not found.joint.is_blank() {
      <p class="moved-zero">
        "These readings are from a zero mark {found.joint.slid} mm clockwise of the one that was last measured from."
      </p>
    }
    <div class="gauges">
      <Gauge
        label="Flaws in the worst {found.survey.length} mm"
        used={found.survey.worst()?.load else 0}
        allowed={found.standard.stretch_allowance}
      />
      <Gauge
        label="Repairs, with earlier ones"
        used={found.repaired}
        allowed={repair_allowance(found.joint.ring(), found.standard.repair_share)}
      />
    </div>
    <footer>
      <small class="facts">{joint_facts(found.joint)}</small>
      <button on.click={Window.print()}><Icon name={icons.printer}/>"Print report"</button>
    </footer>
  </div>
}

view RepairSections(joint: Joint, sections: List<Arc>) {
  <ol class="sections" aria-label="Sections to grind out">
    for index, arc in sections key index { <Section joint={joint} index={index} arc={arc}/> }
  </ol>
  if sections.any(arc => repaired_before(joint, arc) > 0) {
    <p class="approval">"Repairing the same place again may need approval."</p>
  }
}

view Section(joint: Joint, index: Size, arc: Arc) {
  removed = removed_by(joint, arc)
  shared = repaired_before(joint, arc)

  <li>
    <b>{section_letter(index)}</b>
    <div>
      <strong>"Grind out {span(joint.ring(), arc)}"</strong>
      <small>
        "{arc.length} mm long, and removes {flaws_named(removed.map(flaw => flaw.number))}"
      </small>
      if shared > 0 {
        <p class="repaired-before">"{shared} mm of it has been repaired before"</p>
      }
    </div>
  </li>
}

// The bar is full at whichever is more, and has a tick at what's allowed.
view Gauge(label: Str, used: Int, allowed: Int) {
  full = F64(max(max(used, allowed), 1))

  <div class="gauge" class.over={used > allowed}>
    <small>{label}</small>
    <p><strong>"{used} mm"</strong> " of {allowed} allowed"</p>
    <div class="bar">
      <span style.width="{100.0 * F64(used) / full}%"></span>
      <i style.left="{100.0 * F64(allowed) / full}%"></i>
    </div>
  </div>
}
