import ./helpers { cover_of }
import ./ring { Mm }

test "picked arcs count each millimeter once, across zero too" {
  patchwork =
    Patchwork(cover_of(100, [(90, 20), (5, 10), (40, 7)]), [0, 1], cover_of(100, [(95, 60)]))
  expect patchwork.length([false, false, false]) == 0
  expect patchwork.length([true, false, false]) == 15
  expect patchwork.length([false, true, false]) == 10
  expect patchwork.length([true, true, true]) == 20
}

data Drawn { start: u8, length: u8, is_among: Bool, is_picked: Bool }

fn cover_for(drawn: [Drawn]) -> Cover {
  cover_of(64, drawn.map(it => (Mm(it.start % 64), Mm(it.length % 64 + 1))))
}

test "a patchwork measures what a walk does" (arcs: List<Drawn>, windows: List<Drawn>) {
  among = List.filled_by(arcs.size, index => Size(index)).filter(index => arcs[index].is_among)
  (counted, within) =
    (cover_for(arcs.filter(it => it.is_among and it.is_picked)), cover_for(windows))
  expect Patchwork(cover_for(arcs), among, within).length(arcs.map(it => it.is_picked))
    == within.runs().sum(run => Int(counted.length_in(run)))
}
