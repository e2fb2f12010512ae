// The acceptance standard: the kinds of flaw that it knows, its clauses, and the limits that can be
// edited. The defaults are a sample, and aren't taken from any published code.
import json { Json }

pub table Kind | label: Str               | description: Str {
  crack        | "Crack"                  | "A sharp split in the metal"
  fusion       | "Lack of fusion"         | "Weld not bonded to the pipe"
  penetration  | "Incomplete penetration" | "The root left unfilled"
  slag         | "Slag"                   | "Flux trapped between passes"
  porosity     | "Porosity"               | "A cluster of gas pockets"
  undercut     | "Undercut"               | "A groove along the weld's edge"
}

// If a flaw breaks several clauses, the first of them is cited. Depth is the last that a flaw can
// break, so that a depth which nobody asked for can't change the citation.
pub table Clause | title: Str {
  neighbors      | "Neighboring flaws"
  forbidden      | "Forbidden kinds"
  length         | "Length"
  stretch        | "Worst stretch"
  depth          | "Depth"
  acceptance     | "Acceptance"
  repair         | "Repair"
  cut_out        | "Cutting out"
}

pub fn Clause.number(self) -> Int { Int(self) + 1 }

pub const max_allowance = 2000

pub type Allowance = Int where 0 <= it <= max_allowance
pub type Stretch = Int where 1 <= it <= max_allowance
pub type Percent = Int where 0 <= it <= 100

// A kind whose `longest` is 0 is forbidden. `deepest` is a share of the wall.
pub data Limits { longest: Allowance, any_depth_up_to: Allowance, deepest: Percent }

// What clause 4 takes from an overloaded stretch.
pub table GrindOut | label: Str {
  every_flaw       | "Every flaw"
  only_needed      | "Only what's needed"
}

pub data Standard {
  merge_gap: Allowance = 10,
  crack: Limits = Limits { longest: 0, any_depth_up_to: 0, deepest: 10 },
  fusion: Limits = Limits { longest: 25, any_depth_up_to: 10, deepest: 15 },
  penetration: Limits = Limits { longest: 35, any_depth_up_to: 12, deepest: 20 },
  slag: Limits = Limits { longest: 50, any_depth_up_to: 25, deepest: 25 },
  porosity: Limits = Limits { longest: 30, any_depth_up_to: 30, deepest: 25 },
  undercut: Limits = Limits { longest: 50, any_depth_up_to: 15, deepest: 10 },
  stretch: Stretch = 300,
  stretch_allowance: Allowance = 50,
  grind_out: GrindOut = :every_flaw,
  margin: Allowance = 25,
  repair_share: Percent = 25,
}

pub Standard is Json

pub fn Standard.limits(self, kind: Kind) -> edit Limits {
  match kind {
    :crack => @crack
    :fusion => @fusion
    :penetration => @penetration
    :slag => @slag
    :porosity => @porosity
    :undercut => @undercut
  }
}
