import ./helpers { arc, joint_with }
import ./joint { Depth }
import ./ring { Mm }
import ./standard { Limits }

expect span(Ring { girth: 100 }, arc(90, 10)) == "90 to 100 mm"
expect span(Ring { girth: 100 }, arc(90, 11)) == "90 to 1 mm, across zero"
expect span(Ring { girth: 100 }, arc(90, 100)) == "all the way round"
expect flaws_named([1, 2, 3, 4, 5]) == "flaws 1, 2, 3, 4 and 5"
expect flaws_named([1, 2, 3, 4, 5, 9]) == "6 flaws"
expect [0, 25, 26, 59].map(index => section_letter(index)) == ["A", "Z", "AA", "BH"]

fn reason_for(flaws: [(Kind, Mm, Mm)], earlier: [(Mm, Mm)] = []) -> Text {
  reason(Assessment(joint_with(flaws, earlier: earlier), Standard {}))
}

test "the reason names the flaw that broke the deciding clause" {
  expect reason_for([(:slag, 0, 51), (:crack, 500, 2)])
    == "Flaw 2 (crack) is of a kind that's never allowed."
  expect reason_for([(:slag, 0, 10), (:fusion, 15, 5), (:slag, 25, 5), (:slag, 500, 5)])
    == "Flaw 2 (lack of fusion) is 30 mm long together with flaws 1 and 3, and its limit is 25 mm."
  expect reason_for([(:porosity, 100, 30), (:porosity, 200, 21)])
    == "The worst stretch runs 100 to 400 mm, and holds 51 mm of flaws."
}

test "the reason for cutting out adds up, even if a new repair overlaps an earlier one" {
  expect reason_for([(:crack, 240, 10)], earlier: [(0, 250)])
    == "Earlier repairs cover 250 mm and new ones would add 25 mm, making 275 mm. This ring is allowed 254 mm."
  expect reason_for([], earlier: [(0, 255)]).starts_with("Earlier repairs already cover 255 mm.")
  expect reason_for([(:slag, 0, 205)]).starts_with("The repairs would cover 255 mm.")
}

const edited = Standard {
  crack: Limits { longest: 8, any_depth_up_to: 2, deepest: 40 },
  slag: Limits { longest: 0, any_depth_up_to: 0, deepest: 0 },
  undercut: Limits { longest: 0, any_depth_up_to: 0, deepest: 0 },
  repair_share: 10,
}

fn reason_for_crack(length: Mm, depth: Depth) -> Text {
  var joint = joint_with([(:crack, 0, length)])
  joint.set_depth(1, depth)
  reason(Assessment(joint, edited))
}

test "each reason quotes the limit in force, and not the sample's" {
  expect reason_for_crack(9, :unknown) == "Flaw 1 (crack) is 9 mm long, and its limit is 8 mm."
  expect reason_for_crack(8, :measured(3.9))
    == "Flaw 1 (crack) is 3.9 mm deep, and its limit is 3.8 mm."
  expect reason_for_crack(8, :unmeasurable).ends_with("deeper than its limit of 3.8 mm.")
  expect reason_for_crack(8, :measured(3.8)) == "Every flaw is within its limits."
  expect reason_for_crack(52, :unknown)
    == "The repairs would cover 102 mm. This ring is allowed 101 mm."
}

test "clause 2 lists the kinds that the standard in force forbids" {
  expect clause_text(:forbidden, edited) == "These are rejected at any length: slag and undercut."
  expect clause_text(:forbidden, Standard { crack: edited.crack })
    == "No kind of flaw is forbidden outright."
}
