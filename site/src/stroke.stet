// A drag round the ring, in either direction, and the arc that it marks.
import ./ring { Arc, Mm, Ring }

// `travel` is how far the pointer has gone from the anchor. It's negative for counterclockwise.
pub data Stroke { anchor: Mm, travel: Int = 0 }

// The pointer is taken to have come the short way from where it last was.
pub fn Stroke.moved_to(self, ring: Ring, place: Mm) -> Stroke {
  ahead = (place - @anchor - @travel).floor_mod(ring.girth)
  step = if 2 * ahead <= ring.girth { ahead } else { ahead - ring.girth }
  Stroke { ..self, travel: @travel + step }
}

pub fn Stroke.arc(self, ring: Ring) -> Arc? {
  claim if result is some(arc) { ring.holds(arc) }

  if @travel == 0 { return none }
  travel = @travel.clamp(-ring.girth, ring.girth)
  Arc { start: (@anchor + min(travel, 0)).floor_mod(ring.girth), length: travel.abs() }
}
