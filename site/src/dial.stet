// The joint seen end on, with its tape, its flaws and what has to be done to it.
import ./assessment { Assessment }
import ./finding { Finding }
import ./joint { Joint }
import ./ring { Arc }
import ./shapes { angle_of, sector, spoke, sweep_of, x_at, y_at }
import ./standard { Kind }
import ./wording { headline, section_letter, span, tone }

const bore = 158.0
const surface = 218.0
const badge_radius = 280.0

// Each kind is drawn where in the wall it's usually found, so that overlapping flaws both show.
table lane(kind: Kind) -> (F64, F64) {
  :crack       => (162.0, 214.0)
  :penetration => (161.0, 175.0)
  :fusion      => (171.0, 185.0)
  :slag        => (181.0, 195.0)
  :porosity    => (191.0, 205.0)
  :undercut    => (201.0, 215.0)
}

pub view Dial(found: Assessment, is_complete: Bool, draft: Arc?) {
  <svg
    class="dial {tone(found.verdict)}"
    viewBox="-300 -300 600 600"
    role="img"
    aria-label="The joint seen end on"
  >
    <Bead/>
    <Tape joint={found.joint}/>
    <Repairs found={found}/>
    <WorstStretch found={found}/>
    <Flaws joint={found.joint} findings={found.job.findings}/>
    if draft is some(arc) {
      <path class="draft" d={sector(sweep_of(found.joint, arc), bore - 6.0, surface + 6.0)}/>
    }
    <Caption found={found} is_complete={is_complete}/>
  </svg>
}

// Until every flaw is in, the verdict is only a forecast, and isn't shown as anything more.
view Caption(found: Assessment, is_complete: Bool) {
  // SVG's own text can't be shortened to fit.
  <foreignObject x="-130" y="-52" width="260" height="28">
    <div class="name">{found.joint.name}</div>
  </foreignObject>
  if is_complete {
    <text class="headline" y="2">{headline(found.verdict)}</text>
  } else {
    <text class="count" y="2">{found.job.findings.size.with_noun("flaw", "flaws")}</text>
  }
  <text class="girth" y="40">"{found.joint.ring().girth} mm round"</text>
  if not is_complete and not found.job.findings.is_empty() {
    <text class="forecast" y="64">"So far: {headline(found.verdict).lower_ascii()}"</text>
  }
}

view Bead() {
  live ripples = List.filled_by(120, index => {
    angle = F64(index) / 120.0
    "M{shapes.point(angle, bore + 2.0)}Q{shapes.point(angle + 0.016, (bore + surface) / 2.0)} {shapes.point(angle, surface - 2.0)}"
  })

  <defs>
    <radialGradient id="steel" gradientUnits="userSpaceOnUse" cx="0" cy="0" r={surface}>
      <stop class="edge" offset="0.72"/>
      <stop class="crown" offset="0.87"/>
      <stop class="edge" offset="1"/>
    </radialGradient>
    <pattern
      id="hatch"
      width="8"
      height="8"
      patternUnits="userSpaceOnUse"
      patternTransform="rotate(45)"
    >
      <rect width="2.5" height="8"/>
    </pattern>
  </defs>
  <circle class="bead" r={(bore + surface) / 2.0} stroke-width={surface - bore}/>
  <path class="ripples" d={@ripples.join("")}/>
}

view Tape(joint: Joint) {
  live marks = shapes.tape_marks(joint.ring().girth)

  <g class="tape">
    <circle r={surface + 9.0}/>
    for mark in @marks[1..] {
      angle = angle_of(joint, mark)
      <path d={spoke(angle, surface + 9.0, surface + 16.0)}/>
      <text x={x_at(angle, surface + 34.0)} y={y_at(angle, surface + 30.0)}>"{mark}"</text>
    }
    <g class="zero" transform="rotate({angle_of(joint, 0) * 360.0})">
      <path d="M0 -220l-12 -20v-20h24v20z"/>
      <text y="-246">"0"</text>
    </g>
  </g>
}

view Repairs(found: Assessment) {
  joint = found.joint

  for index, arc in joint.repaired_earlier().runs() key index {
    <path class="earlier" d={sector(sweep_of(joint, arc), bore, surface)}>
      <title>"Repaired earlier: {span(joint.ring(), arc)}"</title>
    </path>
  }
  for index, arc in found.to_grind.runs() key index {
    sweep = sweep_of(joint, arc)
    <path class="section" d={sector(sweep, bore - 3.0, surface + 3.0)}>
      <title>"Section {section_letter(index)}: {span(joint.ring(), arc)}"</title>
    </path>
    <text
      class="letter"
      x={x_at(sweep.middle(), bore - 34.0)}
      y={y_at(sweep.middle(), bore - 34.0)}
    >
      {section_letter(index)}
    </text>
  }
  if found.verdict is :cut_out { <circle class="cut-line" r={surface + 9.0}/> }
}

view WorstStretch(found: Assessment) {
  worst = found.job.survey.worst() else return

  <path class="worst" d={sector(sweep_of(found.joint, worst.arc), bore - 15.0, bore - 10.0)}>
    <title>"Worst stretch: {span(found.joint.ring(), worst.arc)}"</title>
  </path>
}

view Flaws(joint: Joint, findings: List<Finding>) {
  live badges = shapes.spread(findings.map(it => sweep_of(joint, it.flaw.arc).middle()), 0.0165)
  live groups =
    Set.of(findings.filter(it => it.group.length > it.flaw.arc.length).map(it => it.group))

  for group in @groups key (group.start, group.length) {
    <path class="group" d={sector(sweep_of(joint, group), bore + 1.0, surface - 1.0)}>
      <title>"Acting as one: {span(joint.ring(), group)}"</title>
    </path>
  }
  for index, finding in findings key finding.flaw.number {
    (flaw, badge) = (finding.flaw, @badges[index])
    sweep = sweep_of(joint, flaw.arc)
    (inner, outer) = lane(flaw.kind)
    <g class="flaw kind-{flaw.kind.name}">
      <title>"Flaw {flaw.number}, {flaw.kind.label}: {span(joint.ring(), flaw.arc)}"</title>
      <path
        class="leader"
        d="M{shapes.point(sweep.middle(), outer)}L{shapes.point(badge, badge_radius)}"
      />
      <path class="mark" d={sector(sweep, inner, outer)}/>
      <circle cx={x_at(badge, badge_radius)} cy={y_at(badge, badge_radius)} r="13.5"/>
      <text x={x_at(badge, badge_radius)} y={y_at(badge, badge_radius)}>"{flaw.number}"</text>
    </g>
  }
}

pub view Legend(found: Assessment) {
  <ul class="legend" aria-label="Key to the drawing">
    if found.verdict is not :cut_out {
      <li><i class="key-section"></i>"Grind out"</li>
    } else if not found.to_grind.arcs.is_empty() {
      <li><i class="key-section"></i>"Would need repair"</li>
    }
    <li><i class="key-earlier"></i>"Repaired earlier"</li>
    <li><i class="key-group"></i>"Acting as one"</li>
    <li><i class="key-worst"></i>"Worst stretch"</li>
  </ul>
}
