// Measures what some of a cover's arcs cover, for thousands of different picks of them. The ring is
// walked once, and cut into patches that each lie under the same arcs from end to end.
import ./cover { Cover }
import ./ring { Mm }

// `owners` has the indexes of the arcs that lie on it.
data Patch { owners: List<Size>, length: Int }

// It only measures the arcs whose indexes are in `among`, and only where they lie on `within`.
pub type Patchwork {
  pub readonly cover: Cover,
  pub readonly among: List<Size>,
  pub readonly within: Cover,
  patches: List<Patch>,
}
  claim @within.ring == @cover.ring and every index in @among { index < @cover.arcs.size }
  claim every picked: List<Bool> {
    total(@patches, picked) == walked(@cover, @among, @within, picked, @cover.ring.girth)
  }

pub spec fn picked_length(it: Patchwork, picked: [Bool]) -> Int {
  walked(it.cover, it.among, it.within, picked, it.cover.ring.girth)
}

pub spec fn is_picked_at(cover: Cover, among: [Size], picked: [Bool], place: Mm) -> Bool {
  require place < cover.ring.girth

  any index in among {
    index < cover.arcs.size
      and index < picked.size
      and picked[index]
      and cover.ring.covers(cover.arcs[index], place)
  }
}

// What a walk from the zero mark up to `end` would count.
spec fn walked(cover: Cover, among: [Size], within: Cover, picked: [Bool], end: Mm) -> Int {
  require within.ring == cover.ring, end <= cover.ring.girth

  range_list(0, end).count(place => within.has(place) and is_picked_at(cover, among, picked, place))
}

spec fn has_picked(owners: [Size], picked: [Bool]) -> Bool {
  any index in owners { index < picked.size and picked[index] }
}

spec fn total(patches: [Patch], picked: [Bool]) -> Int {
  patches.sum(patch => if has_picked(patch.owners, picked) { patch.length } else { 0 })
}

pub fn Patchwork.new(cover: Cover, among: [Size], within: Cover) -> Patchwork {
  require within.ring == cover.ring, among.all(index => index < cover.arcs.size)
  claim result.cover == cover and result.among == among and result.within == within

  var patches = List<Patch>()
  for place in 0..cover.ring.girth {
    invariant every picked: List<Bool> {
      total(patches, picked) == walked(cover, among, within, picked, place)
    }

    if not within.has(place) { continue }
    owners = among.filter(index => cover.ring.covers(cover.arcs[index], place))
    if not owners.is_empty() { add_millimeter(edit patches, owners) }
  }

  Patchwork { cover, among, within, patches }
}

fn add_millimeter(edit patches: List<Patch>, take owners: List<Size>) {
  claim every picked: List<Bool> {
    total(patches, picked) == total(old patches, picked) + Int(has_picked(old owners, picked))
  }

  if patches.last() is some(last) and last.owners == owners {
    patches[patches.size - 1].length += 1
  } else {
    patches.push(Patch { owners, length: 1 })
  }
}

// `picked` says of each of the cover's arcs whether it counts.
pub fn Patchwork.length(self, picked: [Bool]) -> Int {
  require picked.size == @cover.arcs.size
  claim result == picked_length(self, picked)

  @patches.sum(patch => if patch.owners.any(index => picked[index]) { patch.length } else { 0 })
}
