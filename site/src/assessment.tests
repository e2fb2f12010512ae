import ./helpers { arc, joint_with }
import ./joint { Depth, Pipe }
import ./standard { Limits }

fn assess(joint: Joint) -> Assessment { Assessment(joint, Standard {}) }

fn asked(joint: Joint) -> List<Int> { assess(joint).questions().map(it => it.flaw.number) }

fn with_depth(take joint: Joint, depth: Depth) -> Joint {
  joint.set_depth(1, depth)
  joint
}

expect assess(Joint()).verdict == :accept
expect assess(joint_with([(:crack, 0, 1)])).verdict == :repair(:forbidden)
expect assess(joint_with([(:porosity, 0, 30)])).verdict == :accept
expect assess(joint_with([(:porosity, 0, 31)])).verdict == :repair(:length)

test "a group is held to the strictest of its kinds, and is ground out whole" {
  found = assess(joint_with([(:fusion, 1010, 6), (:slag, 5, 15)]))
  expect found.job.findings.map(it => it.breach) == [some(:length), none]
  expect found.to_grind.runs() == [arc(985, 78)]
}

test "every flaw in an overloaded stretch is ground out, and no other" {
  flaws = joint_with([(:slag, 900, 25), (:slag, 50, 25), (:porosity, 500, 10)])
  expect assess(flaws).verdict == :accept
  var more = copy flaws
  more.add_flaw(:porosity, arc(1000, 1))
  expect assess(more).verdict == :repair(:stretch)
  expect assess(more).to_grind.runs() == [arc(25, 75), arc(875, 75), arc(975, 51)]
}

test "a depth is asked for only between the two lengths" {
  expect [10, 11, 25, 26].map(length => asked(joint_with([(:fusion, 0, length)])).size)
    == [0, 1, 1, 0]
}

test "a depth passes at exactly the limit" {
  joint = joint_with([(:fusion, 0, 20)]).with_pipe(Pipe { diameter: 323.9, wall: 10.0 })
  expect assess(joint).verdict == :needs_depth
  expect assess(with_depth(joint, :measured(1.5))).verdict == :accept
  expect assess(with_depth(joint, :measured(1.6))).verdict == :repair(:depth)
  expect assess(with_depth(joint, :unmeasurable)).verdict == :repair(:depth)
}

test "no depth is asked for if the metal is going anyway" {
  expect asked(joint_with([(:undercut, 0, 20), (:crack, 25, 3)])).is_empty()
  expect asked(joint_with([(:crack, 100, 2), (:undercut, 113, 16), (:crack, 140, 2)])).is_empty()
  expect asked(joint_with([(:crack, 100, 2), (:undercut, 113, 16)])) == [2]
  expect asked(joint_with([(:undercut, 0, 20)], earlier: [(500, 255)])).is_empty()
}

test "no depth is asked for if the standard allows any" {
  lenient = Standard { fusion: Limits { longest: 25, any_depth_up_to: 0, deepest: 100 } }
  expect Assessment(joint_with([(:fusion, 0, 20)]), lenient).verdict == :accept
}

test "the weld is cut out one millimeter past its share, counting earlier repairs" {
  expect assess(joint_with([(:crack, 100, 4)], earlier: [(500, 200)])).verdict
    == :repair(:forbidden)
  expect assess(joint_with([(:crack, 100, 5)], earlier: [(500, 200)])).verdict == :cut_out
}

test "a repair on top of an earlier one counts once" {
  expect assess(joint_with([(:crack, 690, 5)], earlier: [(500, 200), (600, 50)])).repaired == 220
}
