// The end of the interview: any depths that matter, one at a time, and then the verdict.
import icons { Icon }
import ./assessment { Assessment }
import ./depth_step { DepthStep }
import ./fate { removed_by, repaired_before }
import ./interview
import ./joint { Joint }
import ./repair { max_crowded }
import ./ring { Arc }
import ./wording {
  citation, clause_text, flaws_in_full, flaws_named, headline, joint_facts, reason, section_letter,
  span, tone,
}

pub view VerdictStep(found: Assessment) {
  if found.question() is some(finding) {
    <DepthStep key={finding.flaw.number} found={found} finding={finding}/>
  } else {
    <Ruling found={found}/>
  }
}

view Ruling(found: Assessment) {
  live clause = found.verdict.clause()

  <div class="step {tone(found.verdict)}">
    <h2 id="question" class="verdict" tabindex="-1">{headline(found.verdict)}</h2>
    <p class="reason">{reason(found)}</p>
    <blockquote>
      <cite>{citation(@clause)}</cite>
      <p>{clause_text(@clause, found.standard)}</p>
    </blockquote>
    <Sections found={found}/>
    <ShortestRepair found={found}/>
    <MovedZero joint={found.joint}/>
    <div class="gauges">
      <Gauge
        label="Flaws in the worst {found.job.survey.length} mm"
        used={found.job.survey.worst()?.load else 0}
        allowed={found.standard.stretch_allowance}
      />
      <Gauge
        label="Repairs, with earlier ones"
        used={found.repaired}
        allowed={found.job.repair_allowance}
      />
    </div>
    <footer>
      <small class="facts">{joint_facts(found.joint)}</small>
      <button on.click={Window.print()}><Icon name={icons.printer}/>"Print report"</button>
    </footer>
  </div>
}

// A cut-out's sections are only there to check it by, and mustn't read as work to do.
view Sections(found: Assessment) {
  (sections, is_cut_out) = (found.to_grind.runs(), found.verdict is :cut_out)

  if sections.is_empty() { return }

  if is_cut_out { <h3 class="sections-heading">"Would need repair"</h3> }
  <ol
    class="sections"
    aria-label={
      if is_cut_out { "Sections that would need repair" } else { "Sections to grind out" }
    }
  >
    for index, arc in sections key index {
      <Section joint={found.joint} index={index} arc={arc} is_cut_out={is_cut_out}/>
    }
  </ol>
  if not is_cut_out and sections.any(arc => repaired_before(found.joint, arc) > 0) {
    <p class="approval">"Repairing the same place again may need approval."</p>
  }
}

view Section(joint: Joint, index: Size, arc: Arc, is_cut_out: Bool) {
  removed = removed_by(joint, arc).map(flaw => flaw.number)
  shared = repaired_before(joint, arc)

  <li>
    <b>{section_letter(index)}</b>
    <div>
      if is_cut_out {
        <strong>{span(joint.ring(), arc)}</strong>
        <small>"{arc.length} mm long, and would remove {flaws_in_full(removed)}"</small>
      } else {
        <strong>"Grind out {span(joint.ring(), arc)}"</strong>
        <small>"{arc.length} mm long, and removes {flaws_named(removed)}"</small>
      }
      if shared > 0 {
        <p class="repaired-before">"{shared} mm of it has been repaired before"</p>
      }
    </div>
  </li>
}

view ShortestRepair(found: Assessment) {
  // The button goes once it's pressed, so the focus has to go elsewhere.
  fn find() {
    interview.change_standard(it => it.grind_out = :only_needed)
    interview.focus_question()
  }

  if found.standard.grind_out is :every_flaw
      and found.job.findings.any(it => it.breach == :stretch) {
    <button class="find-shortest" on.click={find()}>"Find the shortest repair"</button>
  }
  if found.is_too_crowded() {
    <p class="too-crowded">
      "More than {max_crowded} flaws are crowded, so the shortest repair wasn't looked for."
    </p>
  }
  if found.worst_after_repair() is some(load) {
    <p class="after-repair">
      "After this repair, the worst stretch holds at most {load} mm of flaws."
    </p>
  }
}

view MovedZero(joint: Joint) {
  if joint.has_mixed_marks() {
    <p class="moved-zero">"The zero mark was moved between entries, so check their positions."</p>
    if not joint.flaws.is_empty() {
      <p class="moved-zero">
        "The flaws were first measured from the mark that now reads {joint.tape_start()} mm."
      </p>
    }
  }
  if joint.moved_since_typed() > 0 {
    <p class="moved-zero">
      "These readings are from a zero mark {joint.moved_since_typed()} mm clockwise of the one that was last measured from."
    </p>
  }
}

// The bar is full at whichever is more, and has a tick at what's allowed.
view Gauge(label: Str, used: Int, allowed: Int) {
  full = F64(max(max(used, allowed), 1))

  <div class="gauge" class.over={used > allowed}>
    <small>{label}</small>
    <p><strong>"{used} mm"</strong> " of {allowed} allowed"</p>
    <div class="bar">
      <span style.width="{100.0 * F64(used) / full}%"></span>
      <i style.left="{100.0 * F64(allowed) / full}%"></i>
    </div>
  </div>
}
