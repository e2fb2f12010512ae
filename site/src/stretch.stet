// Clause 4: how much flaw there is in each stretch of the ring, wherever that stretch starts.
import ./cover { Cover, slides, tally }
import ./ring { Arc, Mm }

// `loads` has the flawed length of the stretch that starts at each millimeter.
pub type Survey {
  pub readonly flawed: Cover,
  pub readonly length: Mm,
  pub readonly loads: List<Mm>,
}
  claim 1 <= @length <= @flawed.ring.girth and @loads.size == @flawed.ring.girth
  claim every start, load in @loads { load == tally(@flawed, start, @length) }

// On a pipe that's smaller than the standard's stretch, the stretch is the whole ring.
pub fn Survey.new(take flawed: Cover, stretch: Mm) -> Survey {
  require stretch >= 1
  claim result.flawed == flawed and result.length == min(stretch, flawed.ring.girth)

  length = min(stretch, flawed.ring.girth)
  loads = flawed.loads(length)
  Survey { flawed, length, loads }
}

pub data Worst { arc: Arc, load: Mm }

// Only the stretches that start at a flaw are compared, so a tie goes to the flaw that was recorded
// first, wherever the zero mark is.
pub fn Survey.worst(self) -> Worst? {
  claim (result is none) == @flawed.arcs.is_empty()
  claim if result is some(worst) {
    @flawed.ring.holds(worst.arc)
      and worst.arc.length == @length
      and worst.load == tally(@flawed, worst.arc.start, @length)
  }

  claim if result is some(worst) {
    every start in 0..@flawed.ring.girth { tally(@flawed, start, @length) <= worst.load }
  }

  first = try @flawed.arcs.max_by(arc => @loads[arc.start])
  load = @loads[first.start]
  prove every start in 0..@flawed.ring.girth { tally(@flawed, start, @length) <= load } by {
    peaks_at_a_flaw(@flawed, @length, start, load)
  }

  Worst { arc: Arc { start: first.start, length: @length }, load }
}

// Whether any part of a flaw is in a stretch that holds more than the allowance.
pub fn Survey.crowds(self, flaw: Arc, allowance: Mm) -> Bool {
  require @flawed.ring.holds(flaw)
  claim result == any start in 0..@flawed.ring.girth {
    tally(@flawed, start, @length) > allowance
      and @flawed.ring.overlap(Arc { start, length: @length }, flaw)
  }

  for start, load in @loads {
    if load > allowance and @flawed.ring.overlap(Arc { start, length: @length }, flaw) {
      return true
    }
  }

  false
}

pub proof fn loaded_stretch_has_a_flaw(flawed: Cover, start: Mm, length: Mm) {
  require start < flawed.ring.girth, 1 <= length <= flawed.ring.girth
  decreases length
  claim if tally(flawed, start, length) > 0 {
    any arc in flawed.arcs { flawed.ring.overlap(Arc { start, length }, arc) }
  }

  if length > 1 { loaded_stretch_has_a_flaw(flawed, start, length - 1) }
}

// A stretch that starts on sound weld loses nothing by sliding on to a flaw, and one that starts
// inside a flaw loses nothing by sliding back to the start of it.
pub proof fn peaks_at_a_flaw(flawed: Cover, length: Mm, start: Mm, peak: Int) {
  require length <= flawed.ring.girth, start < flawed.ring.girth, flawed.arcs.size > 0
  require every arc in flawed.arcs { tally(flawed, arc.start, length) <= peak }
  decreases flawed.ring.distance(start, flawed.arcs[0].start)
  claim tally(flawed, start, length) <= peak

  if flawed.arcs.first_where(arc => flawed.ring.covers(arc, start)) is some(arc) {
    slides_back(flawed, length, start, arc)
  } else {
    slides(flawed, start, length)
    peaks_at_a_flaw(flawed, length, flawed.ring.forward(start, 1), peak)
  }
}

proof fn slides_back(flawed: Cover, length: Mm, start: Mm, arc: Arc) {
  require length <= flawed.ring.girth, start < flawed.ring.girth
  require flawed.arcs.has(arc), flawed.ring.covers(arc, start)
  decreases flawed.ring.distance(arc.start, start)
  claim tally(flawed, start, length) <= tally(flawed, arc.start, length)

  if start != arc.start {
    slides(flawed, flawed.ring.back(start, 1), length)
    slides_back(flawed, length, flawed.ring.back(start, 1), arc)
  }
}
