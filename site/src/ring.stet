// The joint as a circle of whole millimeters, numbered clockwise from the zero mark. The other
// rules only move and measure with these functions, so none of them can tell where zero is.

pub const max_girth = 10_000

pub type Mm = Int where 0 <= it <= max_girth

// An arc runs clockwise from its start, and on past the zero mark if it's long enough.
pub data Arc { start: Mm, length: Mm }

pub data Ring { girth: Mm } where girth >= 1

pub fn Ring.holds(self, arc: Arc) -> Bool { arc.start < @girth and 1 <= arc.length <= @girth }

pub fn Ring.holds_all(self, arcs: [Arc]) -> Bool { arcs.all(arc => @holds(arc)) }

pub fn Ring.forward(self, from: Mm, steps: Mm) -> Mm {
  require from < @girth, steps <= @girth
  claim result == (from + steps) % @girth

  if from + steps < @girth { from + steps } else { from + steps - @girth }
}

pub fn Ring.back(self, from: Mm, steps: Mm) -> Mm {
  require from < @girth, steps <= @girth
  claim result < @girth and @forward(result, steps) == from

  if steps <= from { from - steps } else { from - steps + @girth }
}

// How far it is from one place to another, going clockwise.
pub fn Ring.distance(self, from: Mm, to: Mm) -> Mm {
  require from < @girth, to < @girth
  claim result < @girth and @forward(from, result) == to

  @back(to, from)
}

pub fn Ring.covers(self, arc: Arc, place: Mm) -> Bool {
  require @holds(arc), place < @girth
  claim result == any steps in 0..arc.length { @forward(arc.start, steps) == place }

  @distance(arc.start, place) < arc.length
}

pub fn Ring.overlap(self, a: Arc, b: Arc) -> Bool {
  require @holds(a), @holds(b)
  claim result == any place in 0..@girth { @covers(a, place) and @covers(b, place) }

  @covers(a, b.start) or @covers(b, a.start)
}

pub fn Ring.contains(self, outer: Arc, inner: Arc) -> Bool {
  require @holds(outer), @holds(inner)
  claim result == every place in 0..@girth {
    if @covers(inner, place) { @covers(outer, place) }
  }

  // If it sticks out, then it does so at its own start or just past the outer arc's end.
  prove @covers(inner, inner.start)
  prove outer.length == @girth or not @covers(outer, @forward(outer.start, outer.length))
  outer.length == @girth or @distance(outer.start, inner.start) + inner.length <= outer.length
}

// Makes an arc longer at each end, up to the whole ring.
pub fn Ring.widened(self, arc: Arc, before: Mm, after: Mm) -> Arc {
  require @holds(arc)
  claim @holds(result)
  claim result.length == min(before + arc.length + after, @girth)
  claim every place in 0..@girth {
    if @covers(arc, place) { @covers(result, place) }
  }

  Arc {
    start: @back(arc.start, min(before, @girth)),
    length: min(before + arc.length + after, @girth),
  }
}

// The same arc, as it's read once the zero mark has been moved clockwise by `shift`.
pub fn Ring.reread(self, arc: Arc, shift: Mm) -> Arc {
  require @holds(arc), shift < @girth

  Arc { ..arc, start: @back(arc.start, shift) }
}

// The reading on the tape where an arc stops. One that stops at the zero mark reads the full girth.
pub fn Ring.end(self, arc: Arc) -> Mm {
  require @holds(arc)

  @forward(arc.start, arc.length - 1) + 1
}

// Whether a place is on an arc, or within the margin of either end.
pub spec fn is_near(ring: Ring, arc: Arc, margin: Mm, place: Mm) -> Bool {
  require ring.holds(arc), place < ring.girth

  ring.distance(place, arc.start) <= margin or ring.distance(arc.start, place) < arc.length + margin
}

pub proof fn margins_of(ring: Ring, arc: Arc, margin: Mm, place: Mm) {
  require ring.holds(arc), place < ring.girth
  claim ring.covers(ring.widened(arc, margin, margin), place) == is_near(ring, arc, margin, place)
}
