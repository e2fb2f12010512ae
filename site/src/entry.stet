// Reads what the inspector has typed, and says what's wrong with it if it can't be used.
import ./joint { Reading, Tenths, Wall }

pub type Field = depth

pub data Problem { field: Field, message: Text }

// Either a point or a comma will do for the decimal mark, but 1,500 could mean two things.
fn read_tenths(text: Str) -> Tenths? {
  if text.trim().cut(',') is (_, some(rest)) and rest.size >= 3 { return none }
  Tenths.read(text.trim().replace(",", "."))
}

pub fn read_depth(text: Str, wall: Wall) -> Reading {
  claim if succeeds { result <= wall }

  if read_tenths(text) is some(depth) and 0.0 <= depth <= wall { return depth }
  fail Problem {
    field: :depth,
    message: "Enter a depth from 0 to {wall} mm, with one decimal at most.",
  }
}
