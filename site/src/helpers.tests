import ./cover { Cover }
import ./ring { Arc, Mm, Ring }

pub fn arc(start: Mm, length: Mm) -> Arc { Arc { start, length } }

pub fn cover_of(girth: Mm, spans: [(Mm, Mm)]) -> Cover {
  Cover { ring: Ring { girth }, arcs: spans.map(((start, length)) => arc(start, length)) }
}
