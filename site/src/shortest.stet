// Finds the repair that's preferred, by trying every set of the crowded flaws' groups. There are up
// to 4096 of those, so each is measured by patches and not millimeter by millimeter.
import ./cover { Cover }
import ./patchwork { Patchwork }
import ./repair { Job }
import ./ring { Arc }

pub fn choose_repair(job: Job) -> List<Bool> {
  (required, crowded) = (job.required(), job.crowded())
  if crowded.all(index => required[index]) { return required }
  best = Scales(job).best(required, crowded) else panic("taking every crowded flaw will do")
  best.taken
}

// `cost` is how far it's over the share, its length, and how much of that was repaired before.
data Weighed { taken: List<Bool>, cost: (Int, Int, Int) }

fn Weighed.beats(self, other: Weighed) -> Bool {
  if @cost != other.cost { return @cost < other.cost }
  for index, is_taken in @taken {
    if is_taken != other.taken[index] { return is_taken }
  }

  false
}

// What's worked out once, so that each repair is quick to weigh.
type Scales {
  job: Job,
  earlier_length: Int,
  ground: Patchwork,
  ground_again: Patchwork,
  // The flaws in each overloaded stretch that starts at a crowded flaw.
  stretches: List<Patchwork>,
}

fn Scales.new(job: Job) -> Scales {
  (ring, crowded) = (job.ring(), job.crowded())
  sections = Cover { ring, arcs: job.findings.map(it => it.section) }
  var faulty = List<Size>()
  for index, finding in job.findings {
    if finding.is_unsound or crowded.has(index) { faulty.push(index) }
  }

  var stretches = List<Patchwork>()
  for index in crowded {
    stretch = Arc { start: job.findings[index].flaw.arc.start, length: job.survey.length }
    if job.survey.loads[stretch.start] > job.stretch_allowance {
      stretches.push(Patchwork(job.survey.flawed, crowded, Cover { ring, arcs: [stretch] }))
    }
  }

  Scales {
    job,
    earlier_length: job.earlier.length(),
    ground: Patchwork(sections, faulty, Cover {
      ring,
      arcs: [Arc { start: 0, length: ring.girth }],
    }),
    ground_again: Patchwork(sections, faulty, job.earlier),
    stretches,
  }
}

// The best repair that adds to `taken` only groups of the `undecided` flaws, if any will do.
fn Scales.best(self, taken: [Bool], undecided: [Size]) -> Weighed? {
  flaw = undecided.first() else return @weigh(taken)
  without = @best(taken, undecided[1..])
  if taken[flaw] { return without }
  including = @best(@job.with_group(taken, flaw), undecided[1..]) else return without
  if without is some(other) and other.beats(including) { without } else { including }
}

// It's none if the repair leaves a stretch overloaded.
fn Scales.weigh(self, taken: [Bool]) -> Weighed? {
  left = taken.map(it => not it)
  if @stretches.any(it => it.length(left) > @job.stretch_allowance) { return none }
  (length, again) = (@ground.length(taken), @ground_again.length(taken))
  excess = max(@earlier_length + length - again - @job.repair_allowance, 0)
  Weighed { taken, cost: (excess, length, again) }
}
