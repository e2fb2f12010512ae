// Clause 1: flaws that are close enough act as one, which runs from the start of the first to the
// end of the last.
import ./cover { Cover, is_run }
import ./ring { Arc, Mm }

// The flaws, each with the gap added to its end. Neighbors then touch, so each run is a group.
pub fn with_gaps(flawed: Cover, gap: Mm) -> Cover {
  claim result.ring == flawed.ring and result.arcs.size == flawed.arcs.size
  claim every index, arc in flawed.arcs { result.arcs[index] == flawed.ring.widened(arc, 0, gap) }

  Cover { ring: flawed.ring, arcs: flawed.arcs.map(arc => flawed.ring.widened(arc, 0, gap)) }
}

// The arc that a flaw and its neighbors act as.
pub fn group_of(flawed: Cover, gap: Mm, flaw: Arc) -> Arc {
  require flawed.arcs.has(flaw)
  spec ring = flawed.ring
  claim ring.holds(result) and ring.contains(result, flaw)

  // It takes in every flaw that starts no more than the gap after this one ends, or the reverse.
  claim every other in flawed.arcs {
    if ring.distance(flaw.start, other.start) <= flaw.length + gap
        or ring.distance(other.start, flaw.start) <= other.length + gap {
      ring.contains(result, other)
    }
  }

  // The same goes for the group's own ends, so a chain of neighbors is never cut short.
  claim every other in flawed.arcs {
    if ring.distance(result.start, other.start) <= result.length + gap
        or ring.distance(other.start, result.start) <= other.length + gap {
      ring.contains(result, other)
    }
  }

  // It never bridges more sound weld than the gap.
  claim every place in 0..ring.girth {
    if ring.covers(result, place) {
      any other in flawed.arcs { ring.distance(other.start, place) < other.length + gap }
    }
  }

  // It starts and ends on a flaw, unless it goes all the way round.
  claim result.length == ring.girth
    or (flawed.has(result.start) and flawed.has(ring.forward(result.start, result.length - 1)))

  reach = with_gaps(flawed, gap)
  run = reach.run_at(flaw.start)
  if run.length == flawed.ring.girth { return run }
  proof ends_with_a_gap(flawed, reach, gap, run)
  Arc { ..run, length: run.length - gap }
}

proof fn ends_with_a_gap(flawed: Cover, reach: Cover, gap: Mm, run: Arc) {
  spec ring = flawed.ring

  require reach.ring == ring, reach.arcs.size == flawed.arcs.size
  require every index, arc in flawed.arcs { reach.arcs[index] == ring.widened(arc, 0, gap) }
  require is_run(reach, run), run.length < ring.girth

  claim run.length > gap and flawed.has(ring.forward(run.start, run.length - gap - 1))

  last = ring.forward(run.start, run.length - 1)
  prove reach.has(last)
  if reach.arcs.find_where(arc => ring.covers(arc, last)) is some(index) {
    prove not ring.covers(reach.arcs[index], ring.back(run.start, 1))
    prove not ring.covers(reach.arcs[index], ring.forward(run.start, run.length))
    prove ring.covers(flawed.arcs[index], ring.forward(run.start, run.length - gap - 1))
  }
}
