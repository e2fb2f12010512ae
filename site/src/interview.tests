// Takes the page through long interviews, and keeps a plain record beside it. After each step, what
// the page shows has to be what the slow model makes of that record.
import random
import test_tabs { BrowserTab, css, role }
import ./model { Plain, Weld, places, plain_assessment }
import ./page_helpers { answer, at_flaws, column, record_repair, set_limit, slide }
import ./fate { Fate }
import ./joint { Pipe, Reading }
import ./standard { GrindOut, Kind }

with test_tabs

// `marks` has where the zero mark stood for each position since the record was last empty.
data Record { weld: Weld, zero: Int = 0, next_number: Int = 1, marks: Set<Int> = Set() }

type Step =
  | add_flaw
  | change_flaw
  | remove_flaw
  | add_repair
  | remove_repair
  | give_depth
  | forget_depth
  | set_margin
  | set_gap
  | slide
  | undo
  | reload

// Flaws are bunched round the zero mark, so that they merge, crowd and are cut by margins.
fn draw_arc(edit rng: random.Rng) -> Arc {
  Arc { start: (rng.below(12) * 31 - 150).floor_mod(1018), length: 1 + rng.below(24) }
}

fn open(tab: BrowserTab, title: Str) { tab.click(role(:tab, title)) }

fn reread(arc: Arc, shift: Int) -> Arc { Arc { ..arc, start: (arc.start - shift).floor_mod(1018) } }

// A step that has nothing to act on does nothing.
fn take_step(tab: BrowserTab, step: Step, edit record: Record, edit rng: random.Rng) {
  (kind, arc) = (Kind.all[rng.below(6)], draw_arc(edit rng))
  edit weld = record.weld
  match step {
    :add_flaw => {
      open(tab, "Flaws")
      page_helpers.record_flaw(tab, kind.label, arc.start, arc.length)
      if weld.flaws.is_empty() { weld.tape_start = 0 }
      weld.flaws.push(Flaw { number: record.next_number, kind, arc })
      record.next_number += 1
      record.marks.add(record.zero)
    }
    :change_flaw => if not weld.flaws.is_empty() {
      index = rng.below(weld.flaws.size)
      tab.click("Change flaw {weld.flaws[index].number}")
      page_helpers.record_flaw(tab, kind.label, arc.start, arc.length)
      if arc.start != weld.flaws[index].arc.start { record.marks.add(record.zero) }
      if (kind, arc) != (weld.flaws[index].kind, weld.flaws[index].arc) {
        weld.flaws[index] = Flaw { number: weld.flaws[index].number, kind, arc, depth: :unknown }
      }
    }
    :remove_flaw => if not weld.flaws.is_empty() {
      tab.click("Remove flaw {weld.flaws.remove(rng.below(weld.flaws.size)).number}")
    }
    :add_repair => {
      repair = Arc { start: 500 * rng.below(3), length: 1 + rng.below(90) }
      record_repair(tab, repair.start, repair.length)
      if not weld.earlier.has(repair) { weld.earlier.push(repair) }
      record.marks.add(record.zero)
    }
    :remove_repair => if not weld.earlier.is_empty() {
      index = rng.below(weld.earlier.size)
      open(tab, "Earlier repairs")
      tab.click(css(".earlier-repairs li:nth-child({index + 1}) button"))
      _ = weld.earlier.remove(index)
    }
    :give_depth => if asked(weld) is some(index) {
      reading = Reading.units(rng.below(25))
      if reading > 2.0 {
        tab.click("Can't measure it: assume the worst")
        weld.flaws[index].depth = :unmeasurable
      } else {
        answer(tab, weld.flaws[index].number, "{reading}")
        weld.flaws[index].depth = :measured(reading)
      }
    }
    :forget_depth => if weld.flaws.find_where(it => it.depth is not :unknown) is some(index) {
      tab.click("Measure flaw {weld.flaws[index].number} again")
      weld.flaws[index].depth = :unknown
    }
    :set_margin => {
      weld.standard.margin = rng.below(40)
      set_limit(tab, "Margin", "{weld.standard.margin}")
    }
    :set_gap => {
      weld.standard.merge_gap = rng.below(20)
      set_limit(tab, "Gap", "{weld.standard.merge_gap}")
    }
    :slide => {
      zero = rng.below(1018)
      shift = zero - record.zero
      slide(tab, zero)
      weld.flaws = weld.flaws.map(flaw => Flaw { ..flaw, arc: reread(flaw.arc, shift) })
      weld.earlier = weld.earlier.map(repair => reread(repair, shift))
      weld.tape_start = (weld.tape_start - shift).floor_mod(1018)
      record.zero = zero
    }
    // A crack is recorded by mistake, and taken back.
    :undo => {
      open(tab, "Flaws")
      page_helpers.record_flaw(tab, "Crack", arc.start, arc.length)
      tab.click("Undo")
    }
    :reload => tab.reload()
  }

  if weld.flaws.is_empty() and weld.earlier.is_empty() { record.marks = Set() }
}

fn asked(weld: Weld) -> Int? {
  plain_assessment(weld).rows.find_where(row => row.fate is :awaits_depth)
}

table result_text(fate: Fate) -> Str {
  :rejected(:forbidden) => "Rejected: clause 2, forbidden kinds"
  :rejected(:length)    => "Rejected: clause 3, length"
  :rejected(:stretch)   => "Rejected: clause 4, worst stretch"
  :rejected(_)          => "Rejected: clause 5, depth"
  :awaits_depth         => "Waits for its depth"
  :goes_with_weld       => "Goes with the weld"
  :goes_with_repair     => "Goes with a repair"
  :passes               => "Passes"
  :passes_after_repair  => "Passes after the repair"
}

fn depth_text(flaw: Flaw, fate: Fate) -> Text {
  match flaw.depth {
    :measured(reading) => "{reading} mm"
    :unmeasurable => "Worst assumed"
    :unknown if fate is :awaits_depth => "To be measured"
    :unknown => "Not needed"
  }
}

// The places in each of the sections that are listed.
fn listed_sections(tab: BrowserTab) -> List<List<Int>> {
  tab.texts(css(".sections strong")).map(text => {
    numbers = text.words().list().filter_map(word => word.to_int())
    places(1018, numbers[0], (numbers[1] - numbers[0]).floor_mod(1018))
  })
}

fn read_back_sections(tab: BrowserTab, weld: Weld, plain: Plain) {
  sections = listed_sections(tab)
  expect sections.flat_map(section => section).sorted() == plain.ground
  earlier = Set.of(weld.earlier.flat_map(repair => places(1018, repair.start, repair.length)))
  for index, section in sections {
    shared = section.count(place => earlier.has(place))
    expect tab.texts(css(".sections li:nth-child({index + 1}) .repaired-before"))
      == if shared == 0 { [] } else { ["{shared} mm of it has been repaired before"] }
  }

  is_cut_out = plain.verdict is :cut_out
  expect tab.count(css(".approval"))
    == Int(not is_cut_out and plain.ground.any(place => earlier.has(place)))
  expect tab.is_visible("Would need repair") == (is_cut_out and not sections.is_empty())
  expect tab.has_text(css(".interview"), "Grind out") == (plain.verdict is :repair(_))
}

fn read_back_marks(tab: BrowserTab, record: Record) {
  (weld, is_mixed) = (record.weld, record.marks.size > 1)
  said = tab.texts(css(".moved-zero"))
  expect said.has("The zero mark was moved between entries, so check their positions.") == is_mixed
  expect said.filter(sentence => sentence.starts_with("The flaws"))
    == if is_mixed and not weld.flaws.is_empty() {
      ["The flaws were first measured from the mark that now reads {weld.tape_start} mm."]
    } else {
      []
    }
}

fn read_back(tab: BrowserTab, record: Record) {
  weld = record.weld
  plain = plain_assessment(weld)
  open(tab, "Verdict")
  if not weld.flaws.is_empty() {
    expect column(tab, 1) == weld.flaws.map(flaw => "{flaw.number} {flaw.kind.label}")
    expect column(tab, 2) == weld.flaws.map(flaw => "{flaw.arc.start} mm")
    expect column(tab, 3) == weld.flaws.map(flaw => "{flaw.arc.length} mm")
    expect column(tab, 5) == List.filled_by(
      weld.flaws.size,
      index => depth_text(weld.flaws[index], plain.rows[index].fate),
    )
    expect column(tab, 6) == plain.rows.map(row => "{result_text(row.fate)}")
  }

  heading: Text = match plain.verdict {
    :accept => "Accept"
    :repair(_) => "Repair"
    :cut_out => "Cut out"
    :needs_depth => "How deep is flaw {weld.flaws[asked(weld) else 0].number}?"
  }

  expect tab.texts(css("#question")) == [heading]
  if plain.verdict is not :needs_depth {
    expect tab.texts(css(".gauge p")) == [
      "{plain.worst} mm of {weld.standard.stretch_allowance} allowed",
      "{plain.repaired} mm of 254 allowed",
    ]
    read_back_sections(tab, weld, plain)
    read_back_marks(tab, record)
  }

  expect tab.texts(css(".after-repair"))
    == if plain.worst_after is some(load) {
      ["After this repair, the worst stretch holds at most {load} mm of flaws."]
    } else {
      []
    }

  expect tab.is_visible("Find the shortest repair")
    == (weld.standard.grind_out is :every_flaw
      and plain.verdict is not :needs_depth
      and plain.rows.any(row => row.fate == :rejected(:stretch)))

  if plain.verdict is :repair(clause) {
    expect tab.has_text(css("cite"), "Clause {Int(clause) + 1},")
  }
}

fn run_interview(seed: Int, grind_out: GrindOut, stretch_allowance: Int) {
  var rng = random.new(seed)
  var record = Record {
    weld: Weld {
      pipe: Pipe { diameter: 323.9, wall: 9.5 },
      standard: Standard { grind_out, stretch_allowance },
      flaws: [],
      earlier: [],
    },
  }

  var steps: List<Step> = Step.all[..]
    + Step.all
    + [:add_flaw, :add_flaw, :add_flaw, :add_repair, :give_depth, :give_depth, :give_depth]
  rng.shuffle(edit steps)
  tab = at_flaws()
  tab.type("Grind out", grind_out.label)
  set_limit(tab, "Flaws allowed", "{stretch_allowance}")
  for step in [Step.add_flaw, :add_flaw] + steps {
    take_step(tab, step, edit record, edit rng)
    read_back(tab, record)
  }
}

test "the page keeps the record and gives the model's verdict, whatever is done in whatever order" {
  set_time_limit(5m)
  run_interview(each(0..4), :every_flaw, 50)
}

// The allowance is low, so that these few flaws are often crowded.
test "the page keeps the record and gives the model's verdict when only what's needed is ground out" {
  set_time_limit(5m)
  run_interview(each(4..7), :only_needed, 25)
}
