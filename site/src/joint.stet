// What the inspector has recorded about one joint. Every flaw and earlier repair fits the pipe.
import json { Json }
import ./cover { Cover }
import ./ring { Arc, Mm, Ring }
import ./standard { Kind }

pub const max_entries = 60

pub type Tenths = Decimal(1)
pub type Diameter = Tenths where 20.0 <= it <= 3000.0
pub type Wall = Tenths where 1.0 <= it <= 100.0
pub type Reading = Tenths where 0.0 <= it <= 100.0

pub data Pipe { diameter: Diameter, wall: Wall }

// The outside circumference, to the nearest millimeter.
pub fn Pipe.ring(self) -> Ring {
  // Pi is between 3.14159265 and 3.14159266, so this is within 0.5001 mm of pi times the diameter.
  claim result.girth * 1_000_000_000 - 500_100_000 <= @diameter.units * 314_159_265
  claim @diameter.units * 314_159_266 <= result.girth * 1_000_000_000 + 500_100_000

  Ring { girth: (@diameter.units * 314_159_265 + 500_000_000) / 1_000_000_000 }
}

pub type Depth = unknown | measured(Reading) | unmeasurable

pub fn Pipe.allows(self, depth: Depth) -> Bool {
  if depth is :measured(reading) { reading <= @wall } else { true }
}

pub data Flaw { key number: Int, kind: Kind, arc: Arc, depth: Depth = :unknown }

pub type Refusal =
  | off_the_ring
  | deeper_than_wall
  | too_many
  | no_such_flaw
  | no_bore
  | strands_flaw(number: Int)
  | strands_repair
  | zero_has_moved

pub type Joint {
  pub name: Text = "",
  pub readonly pipe: Pipe = Pipe { diameter: 323.9, wall: 9.5 },
  // How far clockwise the zero mark is from the top of the pipe. No rule reads it.
  pub readonly zero: Mm = 0,
  pub readonly flaws: List<Flaw> = [],
  pub readonly earlier_repairs: List<Arc> = [],
  pub readonly next_number: Int = 1,
  // How far clockwise the zero mark has moved since a position was last typed. If it has, then the
  // readings on record were worked out round this ring, and are no good on another.
  pub readonly slid: Mm = 0,
  // Whether it has also moved between one typed position and the next.
  pub readonly has_several_zeros: Bool = false,
  // How far it moved between the typing of the first flaw and of the last position.
  pub readonly slid_earlier: Mm = 0,
}
  claim @zero < @pipe.ring().girth and @slid < @pipe.ring().girth
  claim @slid_earlier < @pipe.ring().girth
  claim every flaw in @flaws { @pipe.ring().holds(flaw.arc) and @pipe.allows(flaw.depth) }
  claim @pipe.ring().holds_all(@earlier_repairs)
  claim @flaws.size <= max_entries and @earlier_repairs.size <= max_entries
  claim every flaw in @flaws { flaw.number < @next_number }
  // allow(slow-guard): There are at most `max_entries` flaws.
  claim every later in 0..@flaws.size {
    every earlier in 0..later { @flaws[earlier].number < @flaws[later].number }
  }
  // Nothing leaves the record unless it's removed, whichever methods are added later.
  claim every method except [remove_earlier_repair] {
    every arc in old @earlier_repairs { @earlier_repairs.has(arc) }
  }
  claim every method except [remove_flaw] {
    @flaws.size >= old @flaws.size
      and every index, flaw in old @flaws { @flaws[index].number == flaw.number }
  }
  // A depth counts only for the flaw as it stood when that depth was given.
  claim every method except [set_depth] {
    every flaw in @flaws { flaw.depth is :unknown or (old @flaws).has(flaw) }
  }
  // The tape stays where it is until the flaws are all gone, or the circumference changes.
  claim every method {
    ring = @pipe.ring()
    if ring == old @pipe.ring() and not (old @flaws).is_empty() {
      ring.forward(@slid_earlier, @slid) == ring.forward(old @slid_earlier, old @slid)
    }
  }
  // That different marks were used is only forgotten once the record is empty.
  claim every method {
    was_blank = (old @flaws).is_empty() and (old @earlier_repairs).is_empty()
    if old @has_several_zeros and not was_blank { @has_several_zeros }
  }

pub Joint is Json

pub fn Joint.new() -> Joint { Joint {} }

pub fn Joint.ring(self) -> Ring { @pipe.ring() }

pub fn Joint.flaw(self, number: Int) -> Flaw? { @flaws.first_where(flaw => flaw.number == number) }

pub fn Joint.flawed(self) -> Cover { Cover { ring: @ring(), arcs: @flaws.map(flaw => flaw.arc) } }

pub fn Joint.repaired_earlier(self) -> Cover { Cover { ring: @ring(), arcs: @earlier_repairs } }

pub fn Joint.is_blank(self) -> Bool { @flaws.is_empty() and @earlier_repairs.is_empty() }

// Where the inspector's tape starts, as that place now reads. It's the zero mark that the first
// flaw was measured from, so it stays put on the pipe when the mark is moved.
pub fn Joint.tape_start(self) -> Mm { @ring().back(0, @ring().forward(@slid_earlier, @slid)) }

// Whether positions have been typed from different zero marks since the record was last empty.
pub fn Joint.has_mixed_marks(self) -> Bool { @has_several_zeros and not @is_blank() }

// Whether that will be so once another position is typed.
spec fn would_mix_marks(joint: Joint) -> Bool {
  joint.has_mixed_marks() or (joint.slid > 0 and not joint.is_blank())
}

// Whether every reading on record is one that was typed, from the zero mark where it is now.
fn Joint.is_as_typed(self) -> Bool { @is_blank() or (@slid == 0 and not @has_several_zeros) }

// A pipe that something recorded wouldn't fit is refused, so no reading is ever bent to fit.
pub fn Joint.set_pipe(edit self, pipe: Pipe) {
  spec is_same_ring = pipe.ring() == old @ring()
  claim succeeds
    == (2 * pipe.wall.units < pipe.diameter.units
      and (is_same_ring or old @is_as_typed())
      and pipe.ring().holds_all(old @earlier_repairs)
      and every flaw in old @flaws { pipe.ring().holds(flaw.arc) and pipe.allows(flaw.depth) })
  claim identical(self, Joint {
    ..old self,
    pipe: @pipe,
    zero: @zero,
    slid: @slid,
    slid_earlier: @slid_earlier,
  })

  claim if fails { identical(self, old self) } else { @pipe == pipe }
  claim if is_same_ring { @zero == old @zero and @slid == old @slid } else { fails or @slid == 0 }
  claim if is_same_ring { @slid_earlier == old @slid_earlier } else { fails or @slid_earlier == 0 }

  ring = pipe.ring()
  if 2 * pipe.wall.units >= pipe.diameter.units { fail Refusal.no_bore }
  if ring != @ring() and not @is_as_typed() { fail Refusal.zero_has_moved }
  if @flaws.first_where(flaw => not (ring.holds(flaw.arc) and pipe.allows(flaw.depth)))
      is some(flaw) {
    fail Refusal.strands_flaw(flaw.number)
  }

  if not ring.holds_all(@earlier_repairs) { fail Refusal.strands_repair }
  if ring != @ring() {
    (@zero, @slid, @slid_earlier) = (@zero * ring.girth / @ring().girth, 0, 0)
  }

  @pipe = pipe
}

// The same record, once the pipe's size has been corrected. For a new circumference, the zero mark
// first goes back to where the positions were typed from.
pub fn Joint.with_pipe(self, pipe: Pipe) -> Joint {
  spec is_direct = pipe.ring() == @ring() or (@flaws.is_empty() and @earlier_repairs.is_empty())
  spec lag = if is_direct { 0 } else { @slid }
  spec flaws = @flaws.map(flaw => Flaw { ..flaw, arc: shifted(@ring(), flaw.arc, lag) })
  spec repairs = @earlier_repairs.map(arc => shifted(@ring(), arc, lag))
  claim succeeds
    == (2 * pipe.wall.units < pipe.diameter.units
      and (is_direct or not @has_several_zeros)
      and (every arc in repairs { pipe.ring().holds(arc) })
      and every flaw in flaws { pipe.ring().holds(flaw.arc) and pipe.allows(flaw.depth) })
  claim if succeeds {
    result.pipe == pipe and result.flaws == flaws and result.earlier_repairs == repairs
  }

  claim if succeeds { result.name == @name and result.next_number == @next_number }
  claim if succeeds { result.has_mixed_marks() == @has_mixed_marks() }

  var joint = if pipe.ring() == @ring() or @is_blank() { copy self } else { @slid_back() }
  joint.set_pipe(pipe)
  joint
}

// The zero mark goes back to where a position was last typed from.
pub fn Joint.slid_back(self) -> Joint { @with_zero_moved(@ring().distance(@slid, 0)) }

spec fn shifted(ring: Ring, arc: Arc, lag: Int) -> Arc {
  Arc { ..arc, start: (arc.start + lag) % ring.girth }
}

// For a position that's about to be recorded, which was read from the zero mark as it now stands.
fn Joint.note_position(edit self) {
  claim identical(self, noted(old self))

  @slid_earlier = if @flaws.is_empty() { 0 } else { @ring().forward(@slid_earlier, @slid) }
  (@slid, @has_several_zeros) = (0, not @is_as_typed())
}

spec fn noted(joint: Joint) -> Joint {
  slid_earlier = if joint.flaws.is_empty() {
    0
  } else {
    joint.ring().forward(joint.slid_earlier, joint.slid)
  }

  Joint { ..joint, slid: 0, slid_earlier, has_several_zeros: not joint.is_as_typed() }
}

pub fn Joint.add_flaw(edit self, kind: Kind, arc: Arc) {
  claim succeeds == (@ring().holds(arc) and old @flaws.size < max_entries)
  claim if succeeds { @has_mixed_marks() == would_mix_marks(old self) }
  claim if succeeds and (old @flaws).is_empty() { @tape_start() == 0 }
  claim if fails {
    identical(self, old self)
  } else {
    @flaws == old @flaws + [Flaw { number: old @next_number, kind, arc }]
      and identical(self, Joint { ..noted(old self), flaws: @flaws, next_number: @next_number })
  }

  if not @ring().holds(arc) { fail Refusal.off_the_ring }
  if @flaws.size >= max_entries { fail Refusal.too_many }
  @note_position()
  @flaws.push(Flaw { number: @next_number, kind, arc })
  @next_number += 1
}

// The flaw keeps its number, but loses its depth if anything else about it changes.
pub fn Joint.amend_flaw(edit self, number: Int, kind: Kind, arc: Arc) {
  claim succeeds == ((old @flaws).any(it => it.number == number) and @ring().holds(arc))
  spec is_moved = (old @flaws).any(it => it.number == number and it.arc.start != arc.start)
  claim if succeeds and is_moved { @has_mixed_marks() == would_mix_marks(old self) }
  spec rest = if is_moved { noted(old self) } else { old self }
  claim if fails {
    identical(self, old self)
  } else {
    identical(self, Joint { ..rest, flaws: @flaws })
      and @flaws.size == old @flaws.size
      and every index, was in old @flaws {
        is_changed = was.number == number and (was.kind != kind or was.arc != arc)
        @flaws[index] == if is_changed { Flaw { number, kind, arc, depth: :unknown } } else { was }
      }
  }

  index = @flaws.find_where(it => it.number == number) else fail Refusal.no_such_flaw
  if not @ring().holds(arc) { fail Refusal.off_the_ring }
  if @flaws[index].kind == kind and @flaws[index].arc == arc { return }
  if @flaws[index].arc.start != arc.start { @note_position() }
  @flaws[index] = Flaw { number, kind, arc }
}

pub fn Joint.set_depth(edit self, number: Int, depth: Depth) {
  claim succeeds == ((old @flaws).any(it => it.number == number) and @pipe.allows(depth))
  claim identical(self, Joint { ..old self, flaws: @flaws })
  claim if fails {
    identical(self, old self)
  } else {
    @flaws == (old @flaws).map(it => if it.number == number { Flaw { ..it, depth } } else { it })
  }

  index = @flaws.find_where(it => it.number == number) else fail Refusal.no_such_flaw
  if not @pipe.allows(depth) { fail Refusal.deeper_than_wall }
  @flaws[index].depth = depth
}

// The others keep their numbers, which may be chalked on the pipe.
pub fn Joint.remove_flaw(edit self, number: Int) {
  claim identical(self, Joint { ..old self, flaws: @flaws })
  claim every flaw: Flaw {
    @flaws.has(flaw) == ((old @flaws).has(flaw) and flaw.number != number)
  }

  if @flaws.find_where(flaw => flaw.number == number) is some(index) { _ = @flaws.remove(index) }
}

// A repair that's on record already isn't listed twice. From another mark it may only read the
// same, so that mark still counts.
pub fn Joint.add_earlier_repair(edit self, arc: Arc) {
  spec is_known = (old @earlier_repairs).has(arc)
  claim succeeds == (@ring().holds(arc) and (is_known or old @earlier_repairs.size < max_entries))
  claim if succeeds { @has_mixed_marks() == would_mix_marks(old self) }
  claim if fails {
    identical(self, old self)
  } else if is_known {
    identical(self, Joint { ..old self, has_several_zeros: @has_several_zeros })
  } else {
    identical(self, Joint { ..noted(old self), earlier_repairs: old @earlier_repairs + [arc] })
  }

  if not @ring().holds(arc) { fail Refusal.off_the_ring }
  if @earlier_repairs.has(arc) {
    @has_several_zeros = not @is_as_typed()
    return
  }

  if @earlier_repairs.size >= max_entries { fail Refusal.too_many }
  @note_position()
  @earlier_repairs.push(arc)
}

pub fn Joint.remove_earlier_repair(edit self, arc: Arc) {
  claim identical(self, Joint { ..old self, earlier_repairs: @earlier_repairs })
  claim every other: Arc {
    @earlier_repairs.has(other) == ((old @earlier_repairs).has(other) and other != arc)
  }

  @earlier_repairs.retain(other => other != arc)
}

// The same joint with its zero mark `shift` further clockwise. Nothing moves on the pipe, so every
// position reads that much less.
pub fn Joint.with_zero_moved(self, shift: Mm) -> Joint {
  require shift < @ring().girth
  claim result.name == @name and result.pipe == @pipe and result.next_number == @next_number
  claim result.zero == (@zero + shift) % @ring().girth
  claim result.slid == (@slid + shift) % @ring().girth
  claim result.has_several_zeros == @has_several_zeros and result.slid_earlier == @slid_earlier
  claim result.tape_start() == @ring().back(@tape_start(), shift)
  claim result.flaws.size == @flaws.size and result.earlier_repairs.size == @earlier_repairs.size
  claim every index, flaw in @flaws {
    moved = result.flaws[index]
    Flaw { ..moved, arc: flaw.arc } == flaw
      and on_pipe(result, moved.arc) == on_pipe(self, flaw.arc)
  }

  claim every index, arc in @earlier_repairs {
    on_pipe(result, result.earlier_repairs[index]) == on_pipe(self, arc)
  }

  ring = @ring()
  Joint {
    ..self,
    zero: ring.forward(@zero, shift),
    slid: ring.forward(@slid, shift),
    flaws: @flaws.map(flaw => Flaw { ..flaw, arc: ring.reread(flaw.arc, shift) }),
    earlier_repairs: @earlier_repairs.map(arc => ring.reread(arc, shift)),
  }
}

// An arc as it would be read from the top of the pipe.
spec fn on_pipe(joint: Joint, arc: Arc) -> Arc {
  require joint.ring().holds(arc)

  Arc { ..arc, start: joint.ring().forward(joint.zero, arc.start) }
}
