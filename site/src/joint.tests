import ./helpers { arc, joint_with }

expect Pipe { diameter: 323.9, wall: 9.5 }.ring().girth == 1018
expect Pipe { diameter: 114.3, wall: 6.0 }.ring().girth == 359
expect Pipe { diameter: 3000.0, wall: 6.0 }.ring().girth == 9425

test "every diameter's circumference is rounded to the nearest millimeter" {
  for tenths in 200..=30_000 {
    girth = Pipe { diameter: Diameter.units(tenths), wall: 1.0 }.ring().girth
    expect (F64(girth) - F64(tenths) * 0.3141592653589793).abs() <= 0.5
  }
}

test "a flaw has to start on the tape and fit the ring" {
  var joint = Joint()
  expect joint.add_flaw(:slag, arc(1018, 5)) fails Refusal.off_the_ring
  expect joint.add_flaw(:slag, arc(0, 0)) fails Refusal.off_the_ring
  expect joint.add_flaw(:slag, arc(0, 1019)) fails Refusal.off_the_ring
  joint.add_flaw(:slag, arc(1017, 1018))
  expect joint.flaws.size == 1
}

test "a removed flaw's number isn't used again" {
  var joint = Joint()
  joint.add_flaw(:slag, arc(10, 5))
  joint.add_flaw(:crack, arc(50, 5))
  joint.remove_flaw(2)
  joint.add_flaw(:undercut, arc(90, 5))
  expect joint.flaws.map(flaw => flaw.number) == [1, 3]
}

test "repairs that share a start or a length are each kept, and are removed one by one" {
  var joint = joint_with([], earlier: [(500, 150), (500, 20), (40, 20), (500, 150)])
  expect joint.earlier_repairs == [arc(500, 150), arc(500, 20), arc(40, 20)]
  joint.remove_earlier_repair(arc(500, 20))
  expect joint.earlier_repairs == [arc(500, 150), arc(40, 20)]
}

test "the sixty-first earlier repair is refused, and doesn't displace another" {
  var joint = Joint()
  for start in 0..60 { joint.add_earlier_repair(arc(start, 1)) }

  expect joint.add_earlier_repair(arc(60, 1)) fails Refusal.too_many
  expect joint.add_earlier_repair(arc(59, 1)) succeeds
  expect joint.repaired_earlier().runs() == [arc(0, 60)]
}

test "a pipe is refused if what's recorded wouldn't fit it" {
  var joint = Joint()
  joint.add_flaw(:slag, arc(400, 5))
  joint.add_earlier_repair(arc(900, 50))
  joint.set_depth(1, :measured(7.0))
  expect joint.set_depth(1, :measured(9.6)) fails Refusal.deeper_than_wall
  expect joint.set_pipe(Pipe { diameter: 114.3, wall: 9.5 }) fails Refusal.strands_flaw(1)
  expect joint.set_pipe(Pipe { diameter: 323.9, wall: 6.9 }) fails Refusal.strands_flaw(1)
  expect joint.set_pipe(Pipe { diameter: 219.1, wall: 9.5 }) fails Refusal.strands_repair
  expect joint.set_pipe(Pipe { diameter: 100.0, wall: 50.0 }) fails Refusal.no_bore
}

test "moving the zero mark changes every reading" {
  var joint = Joint()
  joint.add_flaw(:slag, arc(400, 5))
  joint.add_earlier_repair(arc(900, 50))
  moved = joint.with_zero_moved(500)
  expect moved.zero == 500
  expect moved.flaws[0].arc == arc(918, 5) and moved.earlier_repairs == [arc(400, 50)]
}

test "a saved joint reads back, unless a flaw is off its ring" {
  var joint = Joint()
  joint.add_flaw(:slag, arc(400, 5))
  joint.set_depth(1, :measured(1.5))
  saved = json.encode(joint)
  expect json.try_decode<Joint>(saved) == some(joint)
  expect json.try_decode<Joint>(saved.replace("400", "4000")) is none
}

test "a weld that was saved with no note of its slides is taken to be as it was typed" {
  saved = `{"zero": 500, "earlier_repairs": [{"start": 400, "length": 50}]}`
  corrected = json.decode<Joint>(saved).with_pipe(Pipe { diameter: 330.0, wall: 9.5 })
  expect corrected.earlier_repairs == [arc(400, 50)]
}

type Deed =
  | add_flaw
  | move_flaw
  | lengthen_flaw
  | remove_flaw
  | add_repair
  | repeat_repair
  | remove_repair
  | slide

// Each position as it was typed, and where the zero mark has stood for those that were typed since
// the record was last empty.
data Notebook { flaws: List<Arc> = [], repairs: List<Arc> = [], marks: Set<Int> = Set() }

// A deed that has nothing to act on does nothing.
fn carry_out(deed: Deed, typed: Arc, edit joint: Joint, edit notes: Notebook) {
  match deed {
    :add_flaw => {
      joint.add_flaw(:slag, typed)
      notes.flaws.push(typed)
      notes.marks.add(joint.zero)
    }
    :move_flaw => if joint.flaws.first() is some(flaw) and flaw.arc.start != typed.start {
      joint.amend_flaw(flaw.number, flaw.kind, typed)
      notes.flaws[0] = typed
      notes.marks.add(joint.zero)
    }
    :lengthen_flaw => if joint.flaws.first() is some(flaw) {
      joint.amend_flaw(flaw.number, flaw.kind, arc(flaw.arc.start, typed.length))
      notes.flaws[0].length = typed.length
    }
    :remove_flaw => if joint.flaws.first() is some(flaw) {
      joint.remove_flaw(flaw.number)
      _ = notes.flaws.remove(0)
    }
    :add_repair => {
      joint.add_earlier_repair(typed)
      notes.repairs.push(typed)
      notes.marks.add(joint.zero)
    }
    :repeat_repair => if joint.earlier_repairs.first() is some(repair) {
      joint.add_earlier_repair(repair)
      notes.marks.add(joint.zero)
    }
    :remove_repair => if joint.earlier_repairs.first() is some(repair) {
      joint.remove_earlier_repair(repair)
      _ = notes.repairs.remove(0)
    }
    // There are only four places for the mark, so that it often comes back to one.
    :slide =>
      joint = joint.with_zero_moved(joint.ring().distance(joint.zero, typed.start / 255 * 255))
  }

  if notes.flaws.is_empty() and notes.repairs.is_empty() { notes.marks = Set() }
}

// Every position is below 766 mm, so it fits both of the new sizes.
test "on a new size, every position is as it was typed, unless they're from different marks" (
  deeds: List<(Deed, u8)>,
  is_wider: Bool,
) {
  var joint = Joint(), notes = Notebook {}
  for index, (deed, place) in deeds[..min(deeds.size, 40)] {
    carry_out(deed, arc(3 * Int(place), index + 1), edit joint, edit notes)
    pipe = Pipe { diameter: if is_wider { 330.0 } else { 273.0 }, wall: 9.5 }
    if notes.marks.size > 1 {
      expect joint.with_pipe(pipe) fails Refusal.mixed_marks
    } else {
      corrected = joint.with_pipe(pipe)
      expect corrected.flaws.map(flaw => flaw.arc) == notes.flaws
      expect corrected.earlier_repairs == notes.repairs
    }

    // A new wall is always taken, and leaves the readings alone.
    thicker = joint.with_pipe(Pipe { ..joint.pipe, wall: 12.7 })
    expect thicker.flaws == joint.flaws and thicker.zero == joint.zero
  }
}

test "the tape stays at the mark that the first flaw was measured from, whatever is done later" (
  deeds: List<(Deed, u8)>,
) {
  var joint = Joint(), notes = Notebook {}, first_mark = 0
  for index, (deed, place) in deeds[..min(deeds.size, 40)] {
    if notes.flaws.is_empty() { first_mark = joint.zero }
    carry_out(deed, arc(3 * Int(place), index + 1), edit joint, edit notes)
    expect notes.flaws.is_empty() or (joint.zero + joint.tape_start()) % 1018 == first_mark
  }
}

test "marks are mixed exactly when positions came from several, since the record was last empty" (
  deeds: List<(Deed, u8)>,
) {
  var joint = Joint(), notes = Notebook {}
  for index, (deed, place) in deeds[..min(deeds.size, 40)] {
    carry_out(deed, arc(3 * Int(place), index + 1), edit joint, edit notes)
    expect joint.has_mixed_marks() == (notes.marks.size > 1)
  }
}

test "on a new size, the tape starts where the positions were typed from" {
  moved = joint_with([(:slag, 400, 5)]).with_zero_moved(110)
  expect moved.with_pipe(Pipe { diameter: 330.0, wall: 9.5 }).tape_start() == 0
  expect moved.with_pipe(Pipe { diameter: 323.9, wall: 12.7 }).tape_start() == 908
}

test "an emptied record can have a pipe that's smaller than its mark had moved" {
  var joint = joint_with([(:slag, 400, 5)]).with_zero_moved(900)
  joint.add_flaw(:slag, arc(10, 5))
  for number in 1..=2 { joint.remove_flaw(number) }

  expect joint.with_pipe(Pipe { diameter: 114.3, wall: 6.0 }).tape_start() == 0
}

test "a weld that was saved with no note of its tape has it at the mark last measured from" {
  saved = `{"zero": 500, "slid": 110, "has_several_zeros": true}`
  expect json.decode<Joint>(saved).tape_start() == 908
}
