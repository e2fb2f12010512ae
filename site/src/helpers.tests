import ./cover { Cover }
import ./joint { Joint }
import ./ring { Arc, Mm, Ring }
import ./standard { Kind }

pub fn arc(start: Mm, length: Mm) -> Arc { Arc { start, length } }

pub fn cover_of(girth: Mm, spans: [(Mm, Mm)]) -> Cover {
  Cover { ring: Ring { girth }, arcs: spans.map(((start, length)) => arc(start, length)) }
}

// The ring is 1018 mm round and the wall is 9.5 mm, so 254 mm may be repaired.
pub fn joint_with(flaws: [(Kind, Mm, Mm)], earlier: [(Mm, Mm)] = []) -> Joint {
  var joint = Joint()
  for (kind, start, length) in flaws { joint.add_flaw(kind, arc(start, length)) }
  for (start, length) in earlier { joint.add_earlier_repair(arc(start, length)) }

  joint
}

pub fn alike(kind: Kind, length: Mm, starts: [Mm]) -> List<(Kind, Mm, Mm)> {
  starts.map(start => (kind, start, length))
}
