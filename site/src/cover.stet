// Measures the part of a ring that a list of arcs covers. A millimeter is either covered or not,
// however many arcs lie on it.
import ./ring { Arc, Mm, Ring }

pub data Cover { ring: Ring, arcs: List<Arc> } where ring.holds_all(arcs)

pub fn Cover.has(self, place: Mm) -> Bool {
  require place < @ring.girth

  @arcs.any(arc => @ring.covers(arc, place))
}

pub fn Cover.has_all(self, arc: Arc) -> Bool {
  require @ring.holds(arc)
  claim result == every place in 0..@ring.girth {
    if @ring.covers(arc, place) { @has(place) }
  }

  @reach_forward(arc.start) >= arc.length
}

// How many of the `length` millimeters that follow `from` are covered.
pub spec fn tally(cover: Cover, from: Mm, length: Mm) -> Int {
  require from < cover.ring.girth, length <= cover.ring.girth
  decreases length
  claim 0 <= result <= length

  if length == 0 { return 0 }
  tally(cover, from, length - 1) + Int(cover.has(cover.ring.forward(from, length - 1)))
}

pub fn Cover.length_in(self, arc: Arc) -> Mm {
  require @ring.holds(arc)
  claim result == tally(self, arc.start, arc.length)

  var count = 0
  for step in 0..arc.length {
    if @has(@ring.forward(arc.start, step)) { count += 1 }
  }

  count
}

// The same count, taken from the zero mark up to `end`, and not along the arc.
spec fn tally_from_zero(cover: Cover, from: Mm, length: Mm, end: Mm) -> Int {
  require from < cover.ring.girth, end <= cover.ring.girth

  range_list(0, end).count(place => cover.ring.distance(from, place) < length and cover.has(place))
}

pub proof fn tally_counts_each_place_once(cover: Cover, from: Mm, length: Mm) {
  require from < cover.ring.girth, length <= cover.ring.girth
  decreases length
  claim tally(cover, from, length) == tally_from_zero(cover, from, length, cover.ring.girth)

  if length > 0 {
    tally_counts_each_place_once(cover, from, length - 1)
    one_place_more(cover, from, length - 1, cover.ring.girth)
  }
}

proof fn one_place_more(cover: Cover, from: Mm, length: Mm, end: Mm) {
  require from < cover.ring.girth, length < cover.ring.girth, end <= cover.ring.girth
  decreases end

  spec added = cover.ring.forward(from, length)
  claim tally_from_zero(cover, from, length + 1, end)
    == tally_from_zero(cover, from, length, end) + Int(added < end and cover.has(added))

  if end > 0 { one_place_more(cover, from, length, end - 1) }
}

pub fn Cover.length(self) -> Mm {
  claim result == range_list(0, @ring.girth).count(place => @has(place))

  @length_in(Arc { start: 0, length: @ring.girth })
}

pub fn Cover.joined(self, other: Cover) -> Cover {
  require other.ring == @ring
  claim result.ring == @ring
  claim every place in 0..@ring.girth { result.has(place) == (@has(place) or other.has(place)) }

  Cover { ring: @ring, arcs: @arcs + other.arcs }
}

pub spec fn is_within(less: Cover, more: Cover) -> Bool {
  more.ring == less.ring and every place in 0..less.ring.girth {
    if less.has(place) { more.has(place) }
  }
}

pub proof fn same_cover_is_as_long(a: Cover, b: Cover) {
  require is_within(a, b), is_within(b, a)
  claim a.length() == b.length()
}

pub proof fn tally_grows(less: Cover, more: Cover, from: Mm, length: Mm) {
  require more.ring == less.ring, from < less.ring.girth, length <= less.ring.girth
  require every place in 0..less.ring.girth {
    if less.ring.distance(from, place) < length and less.has(place) { more.has(place) }
  }

  decreases length
  claim tally(less, from, length) <= tally(more, from, length)

  if length > 0 { tally_grows(less, more, from, length - 1) }
}

pub spec fn length_in_both(a: Cover, b: Cover) -> Int {
  require b.ring == a.ring

  range_list(0, a.ring.girth).count(place => a.has(place) and b.has(place))
}

pub spec fn length_in_either(a: Cover, b: Cover) -> Int {
  require b.ring == a.ring

  range_list(0, a.ring.girth).count(place => a.has(place) or b.has(place))
}

pub proof fn lengths_add_up(a: Cover, b: Cover) {
  require b.ring == a.ring
  claim length_in_either(a, b) + length_in_both(a, b) == a.length() + b.length()
}

// For each place on the ring, how much is covered in the stretch that starts there.
pub fn Cover.loads(self, stretch: Mm) -> List<Mm> {
  require 1 <= stretch <= @ring.girth
  claim result.size == @ring.girth
  claim every start, load in result { load == tally(self, start, stretch) }

  var loads = List<Mm>()
  var load: Int = @length_in(Arc { start: 0, length: stretch })
  for start in 0..@ring.girth {
    invariant loads.size == start
    invariant load == tally(self, @ring.forward(0, start), stretch)

    loads.push(load)
    load += Int(@has(@ring.forward(start, stretch))) - Int(@has(start))
    proof slides(self, start, stretch)
  }

  loads
}

pub proof fn slides(cover: Cover, from: Mm, length: Mm) {
  require from < cover.ring.girth, length <= cover.ring.girth
  decreases length
  claim tally(cover, cover.ring.forward(from, 1), length)
    == tally(cover, from, length)
      - Int(cover.has(from))
      + Int(cover.has(cover.ring.forward(from, length)))

  if length > 0 { slides(cover, from, length - 1) }
}

// How many covered millimeters there are in a row, clockwise from `place` and counting it.
fn Cover.reach_forward(self, place: Mm) -> Mm {
  require place < @ring.girth
  claim result <= @ring.girth
  claim every other in 0..@ring.girth {
    if @ring.distance(place, other) < result { @has(other) }
  }

  claim result == @ring.girth or not @has(@ring.forward(place, result))

  for steps in 0..@ring.girth {
    if not @has(@ring.forward(place, steps)) { return steps }
  }

  @ring.girth
}

// The same, counterclockwise.
fn Cover.reach_back(self, place: Mm) -> Mm {
  require place < @ring.girth
  claim result <= @ring.girth
  claim every other in 0..@ring.girth {
    if @ring.distance(other, place) < result { @has(other) }
  }

  claim result == @ring.girth or not @has(@ring.back(place, result))

  for steps in 0..@ring.girth {
    if not @has(@ring.back(place, steps)) { return steps }
  }

  @ring.girth
}

// A run is covered from end to end, and has a clear millimeter on each side unless it has no ends.
pub spec fn is_run(cover: Cover, run: Arc) -> Bool {
  ring = cover.ring
  ring.holds(run)
    and (every place in 0..ring.girth {
      if ring.covers(run, place) { cover.has(place) }
    })
    and (run.length == ring.girth
      or (not cover.has(ring.back(run.start, 1))
        and not cover.has(ring.forward(run.start, run.length))))
}

// The run that a covered place is in. If that's the whole ring, it starts at the place.
pub fn Cover.run_at(self, place: Mm) -> Arc {
  require place < @ring.girth, @has(place)
  claim is_run(self, result) and @ring.covers(result, place)
  claim if result.length == @ring.girth { result.start == place }

  ahead = @reach_forward(place)
  if ahead == @ring.girth { return Arc { start: place, length: ahead } }
  behind = @reach_back(place) - 1
  Arc { start: @ring.back(place, behind), length: behind + ahead }
}

// The same millimeters as separate runs, in the order that the tape meets their starts.
pub fn Cover.runs(self) -> List<Arc> {
  claim every run in result { is_run(self, run) }
  claim every later in 0..result.size {
    every earlier in 0..later { not @ring.overlap(result[earlier], result[later]) }
  }

  claim every place in 0..@ring.girth { @has(place) == result.any(run => @ring.covers(run, place)) }

  var runs = List<Arc>()
  for index, arc in @arcs {
    invariant every run in runs { is_run(self, run) }
    invariant every a, first in runs {
      every b, second in runs { a == b or not @ring.overlap(first, second) }
    }

    invariant every done in @arcs[..index] {
      any run in runs { @ring.covers(run, done.start) }
    }

    if not runs.any(run => @ring.covers(run, arc.start)) {
      next = @run_at(arc.start)
      prove every run in runs { not @ring.overlap(run, next) } by {
        runs_never_cross(self, run, next, arc.start)
      }

      runs.push(next)
    }
  }

  runs.sorted_by(run => run.start)
}

proof fn runs_never_cross(cover: Cover, a: Arc, b: Arc, place: Mm) {
  require is_run(cover, a), is_run(cover, b), place < cover.ring.girth
  require cover.ring.covers(b, place), not cover.ring.covers(a, place)
  claim not cover.ring.overlap(a, b)
}
