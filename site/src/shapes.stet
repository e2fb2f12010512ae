// Geometry for the drawing of the pipe. Angles are in turns, clockwise from the top.
import ./joint { Joint }
import ./ring { Arc, Mm, Ring }

const full_turn = 6.283185307179586

pub data Sweep { from: F64, turns: F64 }

pub fn angle_of(joint: Joint, place: Int) -> F64 {
  F64(joint.zero + place) / F64(joint.ring().girth)
}

// The reading on the tape in the direction of a point, which is measured from the pipe's center.
pub fn place_at(joint: Joint, x: F64, y: F64) -> Mm {
  girth = joint.ring().girth
  from_top = (x.atan2(-y) / full_turn * F64(girth)).round().to_int_clamped(-girth, girth)
  (from_top - joint.zero).floor_mod(girth)
}

// A short arc is drawn a little longer, about its middle, so that it can be seen on a large pipe.
pub fn sweep_of(joint: Joint, arc: Arc) -> Sweep {
  exact = F64(arc.length) / F64(joint.ring().girth)
  turns = exact.clamp(0.003, 0.99999)
  Sweep { from: angle_of(joint, arc.start) - (turns - exact) / 2.0, turns }
}

pub fn Sweep.middle(self) -> F64 { @from + @turns / 2.0 }

pub fn x_at(angle: F64, radius: F64) -> F64 { radius * (angle * full_turn).sin() }

pub fn y_at(angle: F64, radius: F64) -> F64 { -radius * (angle * full_turn).cos() }

pub fn point(angle: F64, radius: F64) -> Text {
  "{x_at(angle, radius).to_fixed(2)} {y_at(angle, radius).to_fixed(2)}"
}

pub fn spoke(angle: F64, inner: F64, outer: F64) -> Text {
  "M{point(angle, inner)}L{point(angle, outer)}"
}

// The path round a piece of the ring. Each curved side is two halves, so that it can be a full
// turn.
pub fn sector(sweep: Sweep, inner: F64, outer: F64) -> Text {
  (from, middle, to) = (sweep.from, sweep.middle(), sweep.from + sweep.turns)
  (out, back) = ("A{outer} {outer} 0 0 1 ", "A{inner} {inner} 0 0 0 ")
  "M{point(from, outer)}{out}{point(middle, outer)}{out}{point(to, outer)}"
    + "L{point(to, inner)}{back}{point(middle, inner)}{back}{point(from, inner)}Z"
}

// The readings to print on a tape. They're round numbers, and the last isn't too close to zero.
pub fn tape_marks(girth: Int) -> List<Int> {
  step = [10, 20, 50, 100, 200, 500].first_where(it => girth <= it * 12) else 1000
  List.filled_by((girth - step / 2) / step + 1, index => index * step)
}

// Moves labels apart round the circle until they're about `gap` from their neighbors.
pub fn spread(angles: [F64], gap: F64) -> List<F64> {
  var placed = angles.map(angle => angle - angle.floor())
  order = List
    .filled_by(angles.size, index => index)
    .sorted_by(index => (placed[index] * 1e6).to_int_clamped(0, 1_000_000))
  for _ in 0..order.size * order.size {
    for rank, index in order {
      next = order[(rank + 1) % order.size]
      room = placed[next] - placed[index] + if rank + 1 == order.size { 1.0 } else { 0.0 }
      push = max(gap - room, 0.0) / 2.0
      placed[index] -= push
      placed[next] += push
    }
  }

  placed
}

// An arc that crosses the zero mark is two pieces when the ring is laid flat.
pub fn pieces(ring: Ring, arc: Arc) -> List<Arc> {
  require ring.holds(arc)
  claim every place in 0..ring.girth {
    ring.covers(arc, place)
      == result.any(piece => piece.start <= place < piece.start + piece.length)
  }

  room = ring.girth - arc.start
  if arc.length <= room { return [arc] }
  [Arc { ..arc, length: room }, Arc { start: 0, length: arc.length - room }]
}
