// The joint cut at its zero mark and laid flat, under a graph of how crowded each stretch is. The
// drawings are in millimeters from left to right, and their labels are HTML, which doesn't stretch.
import ./assessment { Assessment }
import ./ring { Arc, Ring }
import ./shapes { pieces, tape_marks }
import ./stretch { Survey }
import ./wording { section_letter, worst_text }

pub view Film(found: Assessment) {
  live ring = found.joint.ring()

  <section class="lightbox full-width film">
    <header>
      <h2>"The weld, unrolled"</h2>
      <p>
        if found.job.survey.worst() is some(worst) {
          "{worst_text(@ring, worst)}"
        } else {
          "Flaws show here as they're recorded."
        }
      </p>
    </header>
    <div>
      <Graph survey={found.job.survey} allowance={found.standard.stretch_allowance}/>
      <Strip found={found}/>
      <div class="ruler" aria-hidden="true">
        for mark in tape_marks(@ring.girth) {
          <span style.left="{percent(@ring, mark)}%">"{mark}"</span>
        }
      </div>
    </div>
  </section>
}

fn percent(ring: Ring, place: Int) -> F64 { 100.0 * F64(place) / F64(ring.girth) }

// The corners of the graph's line. Each stretch is plotted at its middle, above the flaws in it.
fn corners(survey: Survey) -> List<(Int, Int)> {
  girth = survey.flawed.ring.girth
  heights = List.filled_by(
    girth + 1,
    place => Int(survey.loads[(place - survey.length / 2).floor_mod(girth)]),
  )
  var found = List<(Int, Int)>()
  for place, height in heights {
    is_straight = 0 < place < girth and heights[place - 1] + heights[place + 1] == 2 * height
    if not is_straight { found.push((place, height)) }
  }

  found
}

view Graph(survey: Survey, allowance: Int) {
  live girth = survey.flawed.ring.girth
  live top = max(survey.worst()?.load else 0, allowance) * 11 / 10 + 1
  live line = corners(survey).map(((place, load)) => "{place},{-load}").join(" ")

  <div class="graph">
    <svg
      viewBox="0 {-@top} {@girth} {@top}"
      preserveAspectRatio="none"
      role="img"
      aria-label="Flawed length in the stretch around each point"
    >
      <clipPath id="over-limit">
        <rect y={-@top} width={@girth} height={@top - allowance}/>
      </clipPath>
      <polygon class="area" points="0,0 {@line} {@girth},0"/>
      <polygon class="excess" points="0,0 {@line} {@girth},0" clip-path="url(#over-limit)"/>
      <polyline points={@line}/>
      <path class="limit" d="M0 {-allowance}H{@girth}"/>
    </svg>
    <span>
      "Flaws in the {survey.length} mm around each point. The dashed line is the limit, {allowance} mm."
    </span>
  </div>
}

view Strip(found: Assessment) {
  live ring = found.joint.ring()
  live sections = found.to_grind.runs()

  <div class="strip">
    <svg
      viewBox="0 0 {@ring.girth} 60"
      preserveAspectRatio="none"
      role="img"
      aria-label="The weld laid flat"
    >
      <rect class="steel" y="8" width={@ring.girth} height="50"/>
      if found.job.survey.worst() is some(worst) {
        <Band class="worst" ring={@ring} arc={worst.arc} top={1} thickness={3}/>
      }
      for index, arc in found.joint.repaired_earlier().runs() key index {
        <Band class="earlier" ring={@ring} arc={arc}/>
      }
      for index, arc in @sections key index { <Band class="section" ring={@ring} arc={arc}/> }
      for flaw in found.joint.flaws {
        <Band
          class="flaw kind-{flaw.kind.name}"
          ring={@ring}
          arc={flaw.arc}
          top={46 - 6 * Int(flaw.kind)}
          thickness={9}
        />
      }
    </svg>
    for index, arc in @sections key index {
      <b style.left="{percent(@ring, arc.start)}%">{section_letter(index)}</b>
    }
  </div>
}

view Band(ring: Ring, arc: Arc, top: Int = 8, thickness: Int = 50, ...g) {
  <g ...>
    for index, piece in pieces(ring, arc) key index {
      <rect x={piece.start} y={top} width={piece.length} height={thickness}/>
    }
  </g>
}
