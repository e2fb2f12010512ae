// Measures what some of a cover's arcs cover, for thousands of different picks of them. The ring is
// walked once, and cut into patches that each lie under the same arcs from end to end.
import ./cover { Cover }

// `owners` has the indexes of the arcs that lie on it.
data Patch { owners: List<Size>, length: Int }

// It only measures the arcs whose indexes are in `among`, and only where they lie on `within`.
pub type Patchwork {
  pub readonly cover: Cover,
  pub readonly among: List<Size>,
  pub readonly within: Cover,
  patches: List<Patch>,
}

pub fn Patchwork.new(cover: Cover, among: [Size], within: Cover) -> Patchwork {
  require within.ring == cover.ring

  var patches = List<Patch>()
  for place in 0..cover.ring.girth {
    if not within.has(place) { continue }
    owners = among.filter(index => cover.ring.covers(cover.arcs[index], place))
    if not owners.is_empty() { add_millimeter(edit patches, owners) }
  }

  Patchwork { cover, among, within, patches }
}

fn add_millimeter(edit patches: List<Patch>, take owners: List<Size>) {
  if patches.last() is some(last) and last.owners == owners {
    patches[patches.size - 1].length += 1
  } else {
    patches.push(Patch { owners, length: 1 })
  }
}

// `picked` says of each of the cover's arcs whether it counts.
pub fn Patchwork.length(self, picked: [Bool]) -> Int {
  require picked.size == @cover.arcs.size

  @patches.sum(patch => if patch.owners.any(index => picked[index]) { patch.length } else { 0 })
}
