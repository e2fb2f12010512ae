// Unless a test says otherwise, the ring is 1018 mm round and 254 mm may be repaired.
import ./helpers { alike, arc, joint_with }
import ./assessment { Assessment, Verdict }
import ./fate { fates }
import ./joint { Joint, Pipe }
import ./ring { Mm }
import ./standard { Limits, Standard }

const sparing = Standard { grind_out: :only_needed }

// The verdict, and where each section starts and ends.
fn outcome(joint: Joint, standard: Standard = sparing) -> (Verdict, List<(Mm, Mm)>) {
  found = Assessment(joint, standard)
  (found.verdict, found.to_grind.runs().map(run => (run.start, joint.ring().end(run))))
}

const four = alike(:porosity, 13, [100, 180, 260, 340])

test "of equal repairs, the one that's first along the tape is chosen, wherever zero is moved" {
  expect outcome(joint_with(four)) == (:repair(:stretch), [(75, 138)])
  expect outcome(joint_with(four).with_zero_moved(110)) == (:repair(:stretch), [(983, 28)])
  expect outcome(joint_with(four.reversed())) == (:repair(:stretch), [(75, 138)])
}

// From the top of the pipe, the flaw that reads 260 would be first.
test "the tape starts at the mark that the flaws were measured from, and not at the top" {
  var joint = joint_with([], earlier: [(600, 10)]).with_zero_moved(800)
  for (kind, start, length) in four { joint.add_flaw(kind, arc(start, length)) }

  expect outcome(joint) == (:repair(:stretch), [(75, 138)])
}

// Once the mark has moved, the flaws read 1008, 70, 150 and 230.
test "recording something from a mark that has moved doesn't move the tape" {
  var joint = joint_with(four).with_zero_moved(110)
  match each("again", "removed and again", "repair") {
    "again" => joint.add_flaw(:porosity, arc(230, 13))
    "removed and again" => {
      joint.remove_flaw(1)
      joint.add_flaw(:porosity, arc(1008, 13))
    }
    else => joint.add_earlier_repair(arc(600, 10))
  }

  expect outcome(joint) == (:repair(:stretch), [(983, 28)])
}

test "a flaw that lies across zero goes by its start, and one that starts at zero is first" {
  expect outcome(joint_with(alike(:porosity, 13, [1012, 80, 160, 240])))
    == (:repair(:stretch), [(55, 118)])
  expect outcome(joint_with(alike(:porosity, 13, [940, 80, 160, 0])))
    == (:repair(:stretch), [(993, 38)])
}

// Two flaws have to go, and the one at 100 is a crack.
test "a flaw that both repairs take decides nothing" {
  joint = joint_with(alike(:porosity, 13, [380, 310, 240, 170]) + alike(:crack, 13, [100]))
  expect outcome(joint) == (:repair(:forbidden), [(75, 138), (145, 208)])
}

test "a small pipe is repaired where taking every flaw would cut it out" {
  pipe = Pipe { diameter: 168.3, wall: 7.1 }
  var joint = joint_with(alike(:slag, 20, [50, 150, 250])).with_pipe(pipe)
  expect outcome(joint, Standard {}) == (:cut_out, [(25, 95), (125, 195), (225, 295)])
  expect outcome(joint) == (:repair(:stretch), [(25, 95)])
  joint.amend_flaw(3, :crack, arc(250, 20))
  expect outcome(joint) == (:repair(:forbidden), [(225, 295)])
}

test "one section can relieve two stretches" {
  joint = joint_with(
    alike(:slag, 20, [100, 200]) + alike(:slag, 24, [330]) + alike(:slag, 20, [470, 570])
  )
  expect outcome(joint) == (:repair(:stretch), [(305, 379)])
  all_taken = Assessment(joint, Standard {})
  expect all_taken.verdict == :cut_out and all_taken.repaired == 354
}

test "a flaw in another's margin counts until its own group is taken" {
  joint = joint_with(
    alike(:crack, 5, [100]) + alike(:porosity, 14, [116]) + alike(:porosity, 13, [200, 270, 340])
  )
  expect outcome(joint) == (:repair(:forbidden), [(75, 155)])
}

test "metal that was repaired before is spared, unless the share calls for it" {
  expect outcome(joint_with(four, earlier: [(60, 40)])) == (:repair(:stretch), [(155, 218)])
  expect outcome(joint_with(four, earlier: [(300, 100), (600, 150)]))
    == (:repair(:stretch), [(315, 378)])
  expect outcome(joint_with(four, earlier: [(350, 100), (600, 150)])) == (:cut_out, [(315, 378)])
}

test "a longer repair that's within the share is preferred to a shorter one that isn't" {
  flaws = alike(:porosity, 13, [100, 180]) + alike(:porosity, 30, [340])
  expect outcome(joint_with(flaws, earlier: [(300, 191)])) == (:repair(:stretch), [(75, 138)])
  expect outcome(joint_with(flaws, earlier: [(300, 192)])) == (:repair(:stretch), [(315, 395)])
}

// Only the stretch from 715 to 1015 is overloaded. Flaw 1 is outside it, but acts with flaw 4.
test "a flaw that isn't crowded can win a tie for its group" {
  joint = joint_with([
    (:porosity, 2, 4), (:porosity, 715, 20), (:porosity, 865, 20), (:porosity, 1004, 11),
  ])
  expect outcome(joint) == (:repair(:stretch), [(979, 31)])
  expect fates(Assessment(joint, sparing))
    == [:goes_with_repair, :passes_after_repair, :passes_after_repair, :rejected(:stretch)]
}

test "a crowded group that adds no metal is taken, though it needn't be" {
  joint = joint_with([(:crack, 100, 25), (:porosity, 140, 5), (:crack, 160, 25)])
  expect fates(Assessment(joint, sparing))[1] == :rejected(:stretch)
}

test "flaws that chain all the way round are one group" {
  lenient = Standard {
    ..sparing,
    merge_gap: 600,
    porosity: Limits { longest: 2000, any_depth_up_to: 2000, deepest: 25 },
    repair_share: 100,
  }

  expect Assessment(joint_with([(:porosity, 0, 60), (:porosity, 500, 5)]), lenient).taken
    == [true, true]
}

test "twelve crowded flaws are searched, however often they're recorded, and thirteen aren't" {
  twelve = alike(:porosity, 5, List.filled_by(12, index => Mm(100 + 20 * index)))
  for more in [List<Mm>(), [100], [700]] {
    expect outcome(joint_with(twelve + alike(:porosity, 5, more)))
      == (:repair(:stretch), [(75, 150)])
  }

  expect outcome(joint_with(twelve + alike(:slag, 5, [100]))) == (:repair(:stretch), [(75, 150)])
  expect outcome(joint_with(twelve + alike(:porosity, 4, [100]))) == (:cut_out, [(75, 350)])
  expect outcome(joint_with(twelve + alike(:porosity, 5, [340]))) == (:cut_out, [(75, 370)])
}
