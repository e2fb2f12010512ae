// Names each number in the standard, so that one kind of field can edit them all.
import ./standard { Clause, Kind, Standard, max_allowance }

pub table Setting             | least: Int | most: Int     | unit: Str {
  merge_gap                   | 0          | max_allowance | "mm"
  stretch                     | 1          | max_allowance | "mm"
  stretch_allowance           | 0          | max_allowance | "mm"
  margin                      | 0          | max_allowance | "mm"
  repair_share                | 0          | 100           | "%"
  longest(kind: Kind)         | 0          | max_allowance | "mm"
  any_depth_up_to(kind: Kind) | 0          | max_allowance | "mm"
  deepest(kind: Kind)         | 0          | 100           | "% of wall"
}

pub fn Setting.label(self) -> Text {
  match self {
    :merge_gap => "Gap"
    :stretch => "Stretch"
    :stretch_allowance => "Flaws allowed"
    :margin => "Margin"
    :repair_share => "Share of the ring"
    :longest(kind) => "{kind.label}: longest"
    :any_depth_up_to(kind) => "{kind.label}: any depth up to"
    :deepest(kind) => "{kind.label}: deepest"
  }
}

// The settings that are shown beside a clause. Those for each kind have a table of their own.
pub table settings_of(clause: Clause) -> List<Setting> {
  :neighbors => [:merge_gap]
  :stretch   => [:stretch, :stretch_allowance]
  :repair    => [:margin]
  :cut_out   => [:repair_share]
  else       => []
}

pub fn Setting.value_in(self, standard: Standard) -> Int {
  match self {
    :merge_gap => standard.merge_gap
    :stretch => standard.stretch
    :stretch_allowance => standard.stretch_allowance
    :margin => standard.margin
    :repair_share => standard.repair_share
    :longest(kind) => standard.limits(kind).longest
    :any_depth_up_to(kind) => standard.limits(kind).any_depth_up_to
    :deepest(kind) => standard.limits(kind).deepest
  }
}

pub fn Setting.set_in(self, edit standard: Standard, number: Int) {
  require @least <= number <= @most
  claim never panics
  claim standard.grind_out == old standard.grind_out
  claim every other: Setting {
    other.value_in(standard) == if other == self { number } else { other.value_in(old standard) }
  }

  match self {
    :merge_gap => standard.merge_gap = number
    :stretch => standard.stretch = number
    :stretch_allowance => standard.stretch_allowance = number
    :margin => standard.margin = number
    :repair_share => standard.repair_share = number
    :longest(kind) => standard.limits(kind).longest = number
    :any_depth_up_to(kind) => standard.limits(kind).any_depth_up_to = number
    :deepest(kind) => standard.limits(kind).deepest = number
  }
}
