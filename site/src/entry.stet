// Reads what the inspector has typed, and says what's wrong with it if it can't be used.
import unicode
import ./joint { Diameter, Flaw, Joint, Pipe, Reading, Refusal, Tenths, Wall, max_entries }
import ./ring { Arc, Mm, Ring }
import ./standard { Kind }

const max_name_length = 40

pub type Field = name | diameter | wall | kind | start | length | depth | whole_form

pub data Problem { field: Field, message: Text }

pub data Entry {
  name: Text,
  diameter: Text,
  wall: Text,
  kind: Kind? = none,
  start: Text = "",
  length: Text = "",
}

// What the fields hold before anything is typed.
pub fn Entry.untouched(joint: Joint, amended: Flaw? = none) -> Entry {
  blank = Entry { name: joint.name, diameter: "{joint.pipe.diameter}", wall: "{joint.pipe.wall}" }
  flaw = amended else return blank
  Entry { ..blank, kind: flaw.kind, start: "{flaw.arc.start}", length: "{flaw.arc.length}" }
}

pub fn Entry.weld_name(self) -> Text {
  name = unicode.trim(@name)
  if name.char_count() <= max_name_length { return name }
  fail Problem {
    field: :name,
    message: "A weld number can have up to {max_name_length} characters.",
  }
}

pub fn Entry.pipe(self) -> Pipe {
  diameter = Diameter.of(read_tenths(@diameter) else 0.0) else fail Problem {
    field: :diameter,
    message: "Enter 20 to 3000 mm, with one decimal at most.",
  }

  wall = Wall.of(read_tenths(@wall) else 0.0)
    else fail Problem { field: :wall, message: "Enter 1 to 100 mm, with one decimal at most." }
  Pipe { diameter, wall }
}

pub fn Entry.chosen_kind(self) -> Kind {
  @kind else fail Problem { field: :kind, message: "Choose the kind of flaw." }
}

pub fn Entry.arc(self, ring: Ring) -> Arc {
  claim if succeeds { ring.holds(result) }
  claim if succeeds {
    @start.trim().to_int() == Int(result.start) and @length.trim().to_int() == Int(result.length)
  }

  claim if @start.trim().to_int() is some(start) and @length.trim().to_int() is some(length) {
    succeeds == (0 <= start < ring.girth and 1 <= length <= ring.girth)
  }

  Arc {
    start: read_millimeters(@start, :start, 0, ring.girth - 1),
    length: read_millimeters(@length, :length, 1, ring.girth),
  }
}

// For a position, a length or a limit of the standard.
pub fn read_whole_number(text: Str, least: Int, most: Int) -> Int? {
  number = try text.trim().to_int()
  if least <= number <= most { number } else { none }
}

fn read_millimeters(text: Str, field: Field, least: Mm, most: Mm) -> Mm {
  if read_whole_number(text, least, most) is some(number) { return number }
  fail Problem { field, message: "Enter whole millimeters, from {least} to {most}." }
}

pub fn explain(refusal: Refusal) -> Problem {
  message: Text = match refusal {
    :off_the_ring => "That doesn't fit on this pipe."
    :deeper_than_wall => "That's deeper than the wall."
    :too_many => "A weld can have {max_entries} of these at most."
    :no_such_flaw => "That flaw has been removed."
    :no_bore => "The wall has to be less than half of the diameter."
    :strands_flaw(number) => "Flaw {number} wouldn't fit on that pipe. Discard these changes, and then change or remove it."
    :strands_repair =>
      "An earlier repair wouldn't fit on that pipe. Discard these changes, and then remove it."
    :mixed_marks => "The diameter can't be changed, since the positions on record were read from different zero marks. For another size, start a new weld."
  }

  Problem { field: :whole_form, message }
}

// Either a point or a comma will do for the decimal mark, but 1,500 could mean two things.
fn read_tenths(text: Str) -> Tenths? {
  if text.trim().cut(',') is (_, some(rest)) and rest.size >= 3 { return none }
  Tenths.read(text.trim().replace(",", "."))
}

pub fn read_depth(text: Str, wall: Wall) -> Reading {
  claim if succeeds { result <= wall }

  if read_tenths(text) is some(depth) and 0.0 <= depth <= wall { return depth }
  fail Problem {
    field: :depth,
    message: "Enter a depth from 0 to {wall} mm, with one decimal at most.",
  }
}
