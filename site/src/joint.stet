// What the inspector has recorded about one joint. Every flaw and earlier repair fits the pipe.
import json { Json }
import ./cover { Cover }
import ./ring { Arc, Mm, Ring }
import ./standard { Kind }

pub const max_entries = 60

pub type Tenths = Decimal(1)
pub type Diameter = Tenths where 20.0 <= it <= 3000.0
pub type Wall = Tenths where 1.0 <= it <= 100.0
pub type Reading = Tenths where 0.0 <= it <= 100.0

pub data Pipe { diameter: Diameter, wall: Wall }

// The outside circumference, to the nearest millimeter.
pub fn Pipe.ring(self) -> Ring {
  // Pi is between 3.14159265 and 3.14159266, so this is within 0.5001 mm of pi times the diameter.
  claim result.girth * 1_000_000_000 - 500_100_000 <= @diameter.units * 314_159_265
  claim @diameter.units * 314_159_266 <= result.girth * 1_000_000_000 + 500_100_000

  Ring { girth: (@diameter.units * 314_159_265 + 500_000_000) / 1_000_000_000 }
}

pub type Depth = unknown | measured(Reading) | unmeasurable

pub fn Pipe.allows(self, depth: Depth) -> Bool {
  if depth is :measured(reading) { reading <= @wall } else { true }
}

pub data Flaw { key number: Int, kind: Kind, arc: Arc, depth: Depth = :unknown }

pub type Refusal =
  | off_the_ring
  | deeper_than_wall
  | too_many
  | no_such_flaw
  | no_bore
  | strands_flaw(number: Int)
  | strands_repair
  | mixed_marks

// The record keeps track of three places on the pipe, each by how far clockwise it is of another.
//
// - The mark now is `zero` past the top of the pipe. Every reading on record is from it, so moving
//   it changes the readings. No verdict depends on where it is.
// - The mark last typed from is `zero_past_typed` behind the mark now. Readings that have changed
//   since were worked out round this ring, so a new circumference puts the mark back there.
// - The tape's start is `typed_past_tape` behind that. It's the mark that the first flaw was typed
//   from, and ties between repairs go by it.
//
// Marks are mixed once a position is typed while the first two are apart, with something on record.
// An empty record has no history, but the private fields aren't reset until a position is typed, so
// other modules ask `moved_since_typed`, `tape_start` and `has_mixed_marks`.
pub type Joint {
  pub name: Text = "",
  pub readonly pipe: Pipe = Pipe { diameter: 323.9, wall: 9.5 },
  pub readonly zero: Mm = 0,
  pub readonly flaws: List<Flaw> = [],
  pub readonly earlier_repairs: List<Arc> = [],
  pub readonly next_number: Int = 1,
  zero_past_typed: Mm = 0,
  mixed_marks: Bool = false,
  typed_past_tape: Mm = 0,
}
  claim @zero < @pipe.ring().girth and @zero_past_typed < @pipe.ring().girth
  claim @typed_past_tape < @pipe.ring().girth
  claim every flaw in @flaws { @pipe.ring().holds(flaw.arc) and @pipe.allows(flaw.depth) }
  claim @pipe.ring().holds_all(@earlier_repairs)
  claim @flaws.size <= max_entries and @earlier_repairs.size <= max_entries
  claim every flaw in @flaws { flaw.number < @next_number }
  // allow(slow-guard): There are at most `max_entries` flaws.
  claim every later in 0..@flaws.size {
    every earlier in 0..later { @flaws[earlier].number < @flaws[later].number }
  }
  // Nothing leaves the record unless it's removed, whichever methods are added later.
  claim every method except [remove_earlier_repair] {
    every arc in old @earlier_repairs { @earlier_repairs.has(arc) }
  }
  claim every method except [remove_flaw] {
    @flaws.size >= old @flaws.size
      and every index, flaw in old @flaws { @flaws[index].number == flaw.number }
  }
  // A depth counts only for the flaw as it stood when that depth was given.
  claim every method except [set_depth] {
    every flaw in @flaws { flaw.depth is :unknown or (old @flaws).has(flaw) }
  }
  // The tape stays where it is until the flaws are all gone, or the circumference changes.
  claim every method {
    ring = @pipe.ring()
    if ring == old @pipe.ring() and not (old @flaws).is_empty() {
      ring.forward(@typed_past_tape, @zero_past_typed)
        == ring.forward(old @typed_past_tape, old @zero_past_typed)
    }
  }
  // That different marks were used is only forgotten once the record is empty.
  claim every method {
    was_blank = (old @flaws).is_empty() and (old @earlier_repairs).is_empty()
    if old @mixed_marks and not was_blank { @mixed_marks }
  }

// Saved welds have these fields under the names that they had at first.
pub Joint is Json {
  zero_past_typed as "slid"
  mixed_marks as "has_several_zeros"
  typed_past_tape as "slid_earlier"
}

pub fn Joint.new() -> Joint { Joint {} }

pub fn Joint.ring(self) -> Ring { @pipe.ring() }

pub fn Joint.flaw(self, number: Int) -> Flaw? { @flaws.first_where(flaw => flaw.number == number) }

pub fn Joint.flawed(self) -> Cover { Cover { ring: @ring(), arcs: @flaws.map(flaw => flaw.arc) } }

pub fn Joint.repaired_earlier(self) -> Cover { Cover { ring: @ring(), arcs: @earlier_repairs } }

pub fn Joint.is_blank(self) -> Bool { @flaws.is_empty() and @earlier_repairs.is_empty() }

// How far clockwise the mark now is from the mark last typed from, if anything is on record.
pub fn Joint.moved_since_typed(self) -> Mm {
  if @is_blank() { 0 } else { @zero_past_typed }
}

// Where the tape starts, as that place now reads. It only means something while there's a flaw.
pub fn Joint.tape_start(self) -> Mm {
  @ring().back(0, @ring().forward(@typed_past_tape, @zero_past_typed))
}

// How far clockwise the mark now is from the tape's start, give or take a full turn.
pub spec fn moved_since_first_flaw(joint: Joint) -> Int {
  joint.typed_past_tape + joint.zero_past_typed
}

// Whether positions have been typed from different zero marks since the record was last empty.
pub fn Joint.has_mixed_marks(self) -> Bool { @mixed_marks and not @is_blank() }

// Whether that will be so once another position is typed.
spec fn would_mix_marks(joint: Joint) -> Bool {
  joint.has_mixed_marks() or (joint.zero_past_typed > 0 and not joint.is_blank())
}

// Whether every reading on record is one that was typed, from the zero mark where it is now.
fn Joint.is_as_typed(self) -> Bool { @is_blank() or (@zero_past_typed == 0 and not @mixed_marks) }

// For any position that's typed, even one that adds nothing to the record.
fn Joint.note_mark(edit self) {
  claim identical(self, Joint { ..old self, mixed_marks: would_mix_marks(old self) })

  @mixed_marks = not @is_as_typed()
}

// For a position that's about to go on record. The mark now becomes the mark last typed from.
fn Joint.note_position(edit self) {
  claim identical(self, noted(old self))

  @note_mark()
  @typed_past_tape = if @flaws.is_empty() {
    0
  } else {
    @ring().forward(@typed_past_tape, @zero_past_typed)
  }

  @zero_past_typed = 0
}

spec fn noted(joint: Joint) -> Joint {
  typed_past_tape = if joint.flaws.is_empty() {
    0
  } else {
    joint.ring().forward(joint.typed_past_tape, joint.zero_past_typed)
  }

  Joint { ..joint, zero_past_typed: 0, typed_past_tape, mixed_marks: would_mix_marks(joint) }
}

// A pipe that something recorded wouldn't fit is refused, so no reading is ever bent to fit.
// `with_pipe` has put the mark back by now, so a record that isn't as typed has mixed marks.
fn Joint.set_pipe(edit self, pipe: Pipe) {
  spec is_same_ring = pipe.ring() == old @ring()
  claim succeeds
    == (2 * pipe.wall.units < pipe.diameter.units
      and (is_same_ring or old @is_as_typed())
      and pipe.ring().holds_all(old @earlier_repairs)
      and every flaw in old @flaws { pipe.ring().holds(flaw.arc) and pipe.allows(flaw.depth) })
  claim identical(self, Joint {
    ..old self,
    pipe: @pipe,
    zero: @zero,
    zero_past_typed: @zero_past_typed,
    typed_past_tape: @typed_past_tape,
  })

  claim if fails { identical(self, old self) } else { @pipe == pipe }
  claim if is_same_ring {
    @zero == old @zero and @zero_past_typed == old @zero_past_typed
  } else {
    fails or @zero_past_typed == 0
  }

  claim if is_same_ring {
    @typed_past_tape == old @typed_past_tape
  } else {
    fails or @typed_past_tape == 0
  }

  ring = pipe.ring()
  if 2 * pipe.wall.units >= pipe.diameter.units { fail Refusal.no_bore }
  if ring != @ring() and not @is_as_typed() { fail Refusal.mixed_marks }
  if @flaws.first_where(flaw => not (ring.holds(flaw.arc) and pipe.allows(flaw.depth)))
      is some(flaw) {
    fail Refusal.strands_flaw(flaw.number)
  }

  if not ring.holds_all(@earlier_repairs) { fail Refusal.strands_repair }
  if ring != @ring() {
    (@zero, @zero_past_typed, @typed_past_tape) = (@zero * ring.girth / @ring().girth, 0, 0)
  }

  @pipe = pipe
}

// The same record, once the pipe's size has been corrected. For a new circumference, the zero mark
// first goes back to where the positions were typed from.
pub fn Joint.with_pipe(self, pipe: Pipe) -> Joint {
  spec is_direct = pipe.ring() == @ring() or (@flaws.is_empty() and @earlier_repairs.is_empty())
  spec lag = if is_direct { 0 } else { @zero_past_typed }
  spec flaws = @flaws.map(flaw => Flaw { ..flaw, arc: shifted(@ring(), flaw.arc, lag) })
  spec repairs = @earlier_repairs.map(arc => shifted(@ring(), arc, lag))
  claim succeeds
    == (2 * pipe.wall.units < pipe.diameter.units
      and (is_direct or not @mixed_marks)
      and (every arc in repairs { pipe.ring().holds(arc) })
      and every flaw in flaws { pipe.ring().holds(flaw.arc) and pipe.allows(flaw.depth) })
  claim if succeeds {
    result.pipe == pipe and result.flaws == flaws and result.earlier_repairs == repairs
  }

  claim if succeeds { result.name == @name and result.next_number == @next_number }
  claim if succeeds { result.has_mixed_marks() == @has_mixed_marks() }

  var joint = if pipe.ring() == @ring() or @is_blank() { copy self } else { @slid_back() }
  joint.set_pipe(pipe)
  joint
}

// The zero mark goes back to where a position was last typed from.
pub fn Joint.slid_back(self) -> Joint { @with_zero_moved(@ring().distance(@zero_past_typed, 0)) }

spec fn shifted(ring: Ring, arc: Arc, lag: Int) -> Arc {
  Arc { ..arc, start: (arc.start + lag) % ring.girth }
}

pub fn Joint.add_flaw(edit self, kind: Kind, arc: Arc) {
  claim succeeds == (@ring().holds(arc) and old @flaws.size < max_entries)
  claim if succeeds { @has_mixed_marks() == would_mix_marks(old self) }
  claim if succeeds and (old @flaws).is_empty() { @tape_start() == 0 }
  claim if fails {
    identical(self, old self)
  } else {
    @flaws == old @flaws + [Flaw { number: old @next_number, kind, arc }]
      and identical(self, Joint { ..noted(old self), flaws: @flaws, next_number: @next_number })
  }

  if not @ring().holds(arc) { fail Refusal.off_the_ring }
  if @flaws.size >= max_entries { fail Refusal.too_many }
  @note_position()
  @flaws.push(Flaw { number: @next_number, kind, arc })
  @next_number += 1
}

// The flaw keeps its number, but loses its depth if anything else about it changes.
pub fn Joint.amend_flaw(edit self, number: Int, kind: Kind, arc: Arc) {
  claim succeeds == ((old @flaws).any(it => it.number == number) and @ring().holds(arc))
  spec is_moved = (old @flaws).any(it => it.number == number and it.arc.start != arc.start)
  claim if succeeds and is_moved { @has_mixed_marks() == would_mix_marks(old self) }
  spec rest = if is_moved { noted(old self) } else { old self }
  claim if fails {
    identical(self, old self)
  } else {
    identical(self, Joint { ..rest, flaws: @flaws })
      and @flaws.size == old @flaws.size
      and every index, was in old @flaws {
        is_changed = was.number == number and (was.kind != kind or was.arc != arc)
        @flaws[index] == if is_changed { Flaw { number, kind, arc, depth: :unknown } } else { was }
      }
  }

  index = @flaws.find_where(it => it.number == number) else fail Refusal.no_such_flaw
  if not @ring().holds(arc) { fail Refusal.off_the_ring }
  if @flaws[index].kind == kind and @flaws[index].arc == arc { return }
  if @flaws[index].arc.start != arc.start { @note_position() }
  @flaws[index] = Flaw { number, kind, arc }
}

pub fn Joint.set_depth(edit self, number: Int, depth: Depth) {
  claim succeeds == ((old @flaws).any(it => it.number == number) and @pipe.allows(depth))
  claim identical(self, Joint { ..old self, flaws: @flaws })
  claim if fails {
    identical(self, old self)
  } else {
    @flaws == (old @flaws).map(it => if it.number == number { Flaw { ..it, depth } } else { it })
  }

  index = @flaws.find_where(it => it.number == number) else fail Refusal.no_such_flaw
  if not @pipe.allows(depth) { fail Refusal.deeper_than_wall }
  @flaws[index].depth = depth
}

// The others keep their numbers, which may be chalked on the pipe.
pub fn Joint.remove_flaw(edit self, number: Int) {
  claim identical(self, Joint { ..old self, flaws: @flaws })
  claim every flaw: Flaw {
    @flaws.has(flaw) == ((old @flaws).has(flaw) and flaw.number != number)
  }

  if @flaws.find_where(flaw => flaw.number == number) is some(index) { _ = @flaws.remove(index) }
}

// A repair that's on record already isn't listed twice. From another mark it may only read the
// same, so that mark still counts as mixed, though nothing on record was typed from it.
pub fn Joint.add_earlier_repair(edit self, arc: Arc) {
  spec is_known = (old @earlier_repairs).has(arc)
  claim succeeds == (@ring().holds(arc) and (is_known or old @earlier_repairs.size < max_entries))
  claim if succeeds { @has_mixed_marks() == would_mix_marks(old self) }
  claim if fails {
    identical(self, old self)
  } else if is_known {
    identical(self, Joint { ..old self, mixed_marks: @mixed_marks })
  } else {
    identical(self, Joint { ..noted(old self), earlier_repairs: old @earlier_repairs + [arc] })
  }

  if not @ring().holds(arc) { fail Refusal.off_the_ring }
  if @earlier_repairs.has(arc) {
    @note_mark()
    return
  }

  if @earlier_repairs.size >= max_entries { fail Refusal.too_many }
  @note_position()
  @earlier_repairs.push(arc)
}

pub fn Joint.remove_earlier_repair(edit self, arc: Arc) {
  claim identical(self, Joint { ..old self, earlier_repairs: @earlier_repairs })
  claim every other: Arc {
    @earlier_repairs.has(other) == ((old @earlier_repairs).has(other) and other != arc)
  }

  @earlier_repairs.retain(other => other != arc)
}

// The same joint with its zero mark `shift` further clockwise. Nothing moves on the pipe, so every
// position reads that much less.
pub fn Joint.with_zero_moved(self, shift: Mm) -> Joint {
  require shift < @ring().girth
  claim result.name == @name and result.pipe == @pipe and result.next_number == @next_number
  claim result.zero == (@zero + shift) % @ring().girth
  claim result.zero_past_typed == (@zero_past_typed + shift) % @ring().girth
  claim result.mixed_marks == @mixed_marks and result.typed_past_tape == @typed_past_tape
  claim result.tape_start() == @ring().back(@tape_start(), shift)
  claim result.flaws.size == @flaws.size and result.earlier_repairs.size == @earlier_repairs.size
  claim every index, flaw in @flaws {
    moved = result.flaws[index]
    Flaw { ..moved, arc: flaw.arc } == flaw
      and on_pipe(result, moved.arc) == on_pipe(self, flaw.arc)
  }

  claim every index, arc in @earlier_repairs {
    on_pipe(result, result.earlier_repairs[index]) == on_pipe(self, arc)
  }

  ring = @ring()
  Joint {
    ..self,
    zero: ring.forward(@zero, shift),
    zero_past_typed: ring.forward(@zero_past_typed, shift),
    flaws: @flaws.map(flaw => Flaw { ..flaw, arc: ring.reread(flaw.arc, shift) }),
    earlier_repairs: @earlier_repairs.map(arc => ring.reread(arc, shift)),
  }
}

// An arc as it would be read from the top of the pipe.
spec fn on_pipe(joint: Joint, arc: Arc) -> Arc {
  require joint.ring().holds(arc)

  Arc { ..arc, start: joint.ring().forward(joint.zero, arc.start) }
}
