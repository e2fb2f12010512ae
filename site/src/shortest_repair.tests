// The shortest repair, as the page offers, reports and prints it. Unless a test says otherwise, the
// ring is 1018 mm round and 254 mm may be repaired.
import test_tabs { BrowserTab, css }
import ./helpers { alike, arc, joint_with }
import ./joint { Joint, Pipe }
import ./page_helpers { answer, at_flaws, opened_on, record_flaw, ruling, save_of, slide }
import ./ring { Mm }
import ./standard { GrindOut, Kind, Limits, Standard }

with test_tabs

const offer = "Find the shortest repair"
const too_crowded = "More than 12 flaws are crowded, so the shortest repair wasn't looked for."
const rejected = "Rejected: clause 4, worst stretch"
const spared = "Passes after the repair"

const four = alike(:porosity, 13, [100, 180, 260, 340])

fn opened_with(joint: Joint, grind_out: GrindOut = :only_needed) -> BrowserTab {
  opened_on(save_of(joint, standard: Standard { grind_out }))
}

fn results(tab: BrowserTab) -> List<Text> { tab.texts(css(".log .status")) }

fn total(tab: BrowserTab) -> Text { tab.texts(css(".gauge p"))[1] }

fn leaves_at_most(tab: BrowserTab, load: Int) -> Bool {
  tab.is_visible("After this repair, the worst stretch holds at most {load} mm of flaws.")
}

test "a button finds the shortest repair, which a reload keeps and one Undo takes back" {
  tab = at_flaws()
  for start in [100, 180, 260, 340] { record_flaw(tab, "Porosity", start, 13) }

  tab.click("That's every flaw")
  before = tab.texts(css("main > section"))
  expect tab.count(css(".sections li")) == 4 and total(tab) == "252 mm of 254 allowed"
  expect tab.count(css(".after-repair")) == 0
  tab.click(offer)
  expect tab.is_focused(css(".verdict"))
  if each(true, false) {
    tab.click("Undo")
    expect tab.texts(css("main > section")) == before
    return
  }

  if each(true, false) { tab.reload() }
  expect ruling(tab) == "Repair; Clause 4, Worst stretch; Grind out 75 to 138 mm"
  expect results(tab) == [rejected, spared, spared, spared]
  expect tab.texts(css(".gauge p")) == ["52 mm of 50 allowed", "63 mm of 254 allowed"]
  expect leaves_at_most(tab, 39) and not tab.is_visible(offer) and not tab.is_visible(too_crowded)
  expect tab.count(css(".dial .section")) == 1 and tab.count(css(".strip .section")) == 1
  slide(tab, 110)
  expect tab.texts(css(".sections strong")) == ["Grind out 983 to 28 mm, across zero"]
}

test "what the worst stretch will hold is printed, and the offer of the shortest repair isn't" {
  tab = opened_with(joint_with(four), grind_out: :every_flaw)
  tab.set_printing(true)
  expect not tab.is_visible(offer)
  tab.set_printing(false)
  tab.click(offer)
  tab.set_printing(true)
  expect leaves_at_most(tab, 39)
}

test "finding the shortest repair saves a small pipe's weld from being cut out" {
  pipe = Pipe { diameter: 168.3, wall: 7.1 }
  tab = opened_with(
    joint_with(alike(:slag, 20, [50, 150, 250])).with_pipe(pipe),
    grind_out: :every_flaw,
  )
  expect tab.texts(css(".verdict")) == ["Cut out"] and total(tab) == "210 mm of 132 allowed"
  tab.click(offer)
  expect ruling(tab) == "Repair; Clause 4, Worst stretch; Grind out 25 to 95 mm"
  expect leaves_at_most(tab, 40)
  tab.click("Change flaw 3")
  record_flaw(tab, "Crack", 250, 20)
  tab.click("Verdict")
  expect ruling(tab) == "Repair; Clause 2, Forbidden kinds; Grind out 225 to 295 mm"
}

test "one section relieves two stretches" {
  tab = opened_with(
    joint_with(
      alike(:slag, 20, [100, 200]) + alike(:slag, 24, [330]) + alike(:slag, 20, [470, 570])
    )
  )
  expect ruling(tab) == "Repair; Clause 4, Worst stretch; Grind out 305 to 379 mm"
  expect leaves_at_most(tab, 40)
  tab.type("Grind out", "Every flaw")
  expect tab.texts(css(".verdict")) == ["Cut out"] and total(tab) == "354 mm of 254 allowed"
}

const fusions = alike(:fusion, 20, [100, 200, 300])

test "the depths of the crowded flaws that would be left are asked for, and no others" {
  tab = opened_with(joint_with(fusions))
  answer(tab, 2, "0.5")
  answer(tab, 3, "0.5")
  expect ruling(tab) == "Repair; Clause 4, Worst stretch; Grind out 75 to 145 mm"
  expect tab.texts(css(".log .depth")) == ["Not needed", "0.5 mm", "0.5 mm"]
}

test "a deep flaw moves the section, and makes another depth needed" {
  tab = opened_with(joint_with(fusions))
  answer(tab, 2, "2.0")
  answer(tab, 1, "0.5")
  answer(tab, 3, "0.5")
  expect ruling(tab) == "Repair; Clause 4, Worst stretch; Grind out 175 to 245 mm"
  expect results(tab) == [spared, rejected, spared]
}

// Flaw 2 lies in flaw 1's margin. If flaw 3 is too deep, taking that relieves the stretch.
test "a flaw isn't said to go with a section that another depth could move" {
  (kind, promise, result) = each(
    (Kind.porosity, "may stay", spared),
    (Kind.crack, "goes with a repair", "Goes with a repair"),
  )
  tab = opened_with(joint_with([
    (kind, 100, 5),
    (:fusion, 116, 11),
    (:fusion, 200, 20),
    (:slag, 300, 17),
  ]))
  expect tab.texts(css(".stakes dt"))[0] == "Up to 1.4 mm, it {promise}"
  answer(tab, 2, "0.5")
  answer(tab, 3, "2.0")
  expect results(tab)[1] == result
}

test "a flaw in a margin is said to go with the repair once no other depth is needed" {
  tab = opened_with(joint_with([
    (:slag, 100, 5), (:fusion, 116, 11), (:slag, 200, 20), (:slag, 300, 17),
  ]))
  expect tab.texts(css(".stakes dt"))[0] == "Up to 1.4 mm, it goes with a repair"
  expect tab.texts(css(".stakes dd")) == ["Repair 55 mm", "Repair 61 mm"]
}

test "a change to Grind out waits for a typed depth, if it would take the question away" {
  tab = opened_with(joint_with(fusions))
  tab.type("Depth", "0.5")
  tab.type("Grind out", "Every flaw")
  expect tab.is_visible("This one isn't recorded yet. Record it or discard it first.")
  expect tab.value("Grind out") == "only_needed" and tab.value("Depth") == "0.5"
}

test "earlier repairs move the section, and count toward the share" {
  spare = opened_with(joint_with(four, earlier: [(60, 40)]))
  expect ruling(spare) == "Repair; Clause 4, Worst stretch; Grind out 155 to 218 mm"
  expect total(spare) == "103 mm of 254 allowed"

  tight = opened_with(joint_with(four, earlier: [(300, 100), (600, 150)]))
  expect ruling(tight) == "Repair; Clause 4, Worst stretch; Grind out 315 to 378 mm"
  expect tight.is_visible("63 mm of it has been repaired before")
  expect tight.count(css(".approval")) == 1 and total(tight) == "250 mm of 254 allowed"
}

test "a cut-out lists only the repair that's least over the share" {
  tab = opened_with(joint_with(four, earlier: [(350, 100), (600, 150)]))
  expect ruling(tab) == "Cut out; Clause 8, Cutting out; 315 to 378 mm"
  expect tab.is_visible("Would need repair") and total(tab) == "285 mm of 254 allowed"
  expect tab.is_visible("28 mm of it has been repaired before")
  expect results(tab)
    == ["Goes with the weld", "Goes with the weld", "Goes with the weld", rejected]
  expect tab.count(css(".after-repair")) == 0 and not tab.is_visible(offer)
}

test "a flaw in a crack's margin counts in full, until its own group is taken" {
  (length, end, result, load) = each((14, 155, rejected, 39), (11, 130, "Goes with a repair", 50))
  tab = opened_with(
    joint_with(
      alike(:crack, 5, [100])
        + alike(:porosity, length, [116])
        + alike(:porosity, 13, [200, 270, 340])
    )
  )
  expect ruling(tab) == "Repair; Clause 2, Forbidden kinds; Grind out 75 to {end} mm"
  expect results(tab)[1] == result and leaves_at_most(tab, load)
}

test "twelve crowded flaws have a shortest repair, and a thirteenth is said to be too many" {
  tab = opened_with(
    joint_with(alike(:porosity, 5, List.filled_by(12, index => Mm(100 + 20 * index))))
  )
  shortest = "Repair; Clause 4, Worst stretch; Grind out 75 to 150 mm"
  expect ruling(tab) == shortest and leaves_at_most(tab, 50)
  expect results(tab)[..4] == [rejected, rejected, "Goes with a repair", spared]

  (start, expected) = each((100, shortest), (340, "Cut out; Clause 8, Cutting out; 75 to 370 mm"))
  tab.click("Flaws")
  record_flaw(tab, "Porosity", start, 5)
  tab.click("Verdict")
  expect ruling(tab) == expected and not tab.is_visible(offer)
  tab.set_printing(each(false, true))
  expect tab.is_visible(too_crowded) == (start == 340)
}

test "a repair of too many crowded flaws takes them all, and says what it leaves" {
  thirteen = alike(:porosity, 4, List.filled_by(13, index => Mm(100 + 15 * index)))
  tab = opened_with(joint_with(thirteen + alike(:slag, 7, [700])), grind_out: :every_flaw)
  expect not tab.is_visible(too_crowded)
  tab.click(offer)
  expect ruling(tab) == "Repair; Clause 4, Worst stretch; Grind out 75 to 309 mm"
  expect tab.is_visible(too_crowded) and leaves_at_most(tab, 7) and results(tab)[13] == "Passes"
}

test "a lone crack is repaired alike under either Grind out, with no offer and nothing added" {
  tab = opened_with(
    joint_with([(:crack, 500, 5)]),
    grind_out: each(GrindOut.every_flaw, :only_needed),
  )
  expect ruling(tab) == "Repair; Clause 2, Forbidden kinds; Grind out 475 to 530 mm"
  expect not tab.is_visible(offer) and tab.count(css(".after-repair, .too-crowded")) == 0
}

test "the shortest repair is only offered if clause 4 rejects a flaw, whichever clause is cited" {
  cracks = alike(:crack, 30, [100, 200])
  expect not opened_with(joint_with(cracks), grind_out: :every_flaw).is_visible(offer)
  expect opened_with(joint_with(cracks + alike(:slag, 5, [300])), grind_out: :every_flaw)
    .is_visible(offer)
}

// As the release before this setting wrote it, with margins of 20 mm.
const older_save = `{"joint":{"name":"W7","pipe":{"diameter":508.0,"wall":12.7},"zero":0,"flaws":[{"number":1,"kind":"slag","arc":{"start":1500,"length":22},"depth":"unknown"},{"number":2,"kind":"porosity","arc":{"start":1560,"length":18},"depth":"unknown"},{"number":3,"kind":"slag","arc":{"start":110,"length":20},"depth":"unknown"},{"number":4,"kind":"penetration","arc":{"start":760,"length":10},"depth":"unknown"}],"earlier_repairs":[],"next_number":5,"slid":0,"has_several_zeros":false},"standard":{"merge_gap":10,"crack":{"longest":0,"any_depth_up_to":0,"deepest":10},"fusion":{"longest":25,"any_depth_up_to":10,"deepest":15},"penetration":{"longest":35,"any_depth_up_to":12,"deepest":20},"slag":{"longest":50,"any_depth_up_to":25,"deepest":25},"porosity":{"longest":30,"any_depth_up_to":30,"deepest":25},"undercut":{"longest":50,"any_depth_up_to":15,"deepest":10},"stretch":300,"stretch_allowance":50,"margin":20,"repair_share":25},"stage":"verdict"}`

test "a weld and a standard that were saved before Grind out was added open under Every flaw" {
  tab = opened_on(older_save)
  expect tab.value("Grind out") == "every_flaw" and tab.count(css(".alert")) == 0
  expect ruling(tab)
    == "Repair; Clause 4, Worst stretch; Grind out 90 to 150 mm; Grind out 1480 to 2 mm, across zero"
  tab.click(offer)
  expect results(tab) == [spared, rejected, spared, "Passes"]
}

const first_on_the_tape = "Repair; Clause 4, Worst stretch; Grind out 75 to 138 mm"

test "the section is the first along the tape, in whatever order the flaws are typed" {
  orders: List<List<Int>> = [[340, 260, 180, 100], [180, 260, 340, 100], [340, 260, 180, 100, 340]]
  starts = orders[each(0..3)]
  tab = at_flaws()
  tab.type("Grind out", "Only what's needed")
  slide(tab, each(0, 800))
  for start in starts { record_flaw(tab, "Porosity", start, 13) }

  tab.click("That's every flaw")
  expect ruling(tab) == first_on_the_tape
  expect results(tab) == starts.map(start => Text(if start == 100 { rejected } else { spared }))
}

// As the release that chose by the flaw's number wrote it. That one showed 315 to 378 mm.
const numbered_save = `{"joint":{"name":"","pipe":{"diameter":323.9,"wall":9.5},"zero":0,"flaws":[{"number":1,"kind":"porosity","arc":{"start":340,"length":13},"depth":"unknown"},{"number":2,"kind":"porosity","arc":{"start":260,"length":13},"depth":"unknown"},{"number":3,"kind":"porosity","arc":{"start":180,"length":13},"depth":"unknown"},{"number":4,"kind":"porosity","arc":{"start":100,"length":13},"depth":"unknown"}],"earlier_repairs":[],"next_number":5,"slid":0,"has_several_zeros":false},"standard":{"merge_gap":10,"crack":{"longest":0,"any_depth_up_to":0,"deepest":10},"fusion":{"longest":25,"any_depth_up_to":10,"deepest":15},"penetration":{"longest":35,"any_depth_up_to":12,"deepest":20},"slag":{"longest":50,"any_depth_up_to":25,"deepest":25},"porosity":{"longest":30,"any_depth_up_to":30,"deepest":25},"undercut":{"longest":50,"any_depth_up_to":15,"deepest":10},"stretch":300,"stretch_allowance":50,"grind_out":"only_needed","margin":25,"repair_share":25},"stage":"verdict"}`

test "a weld that was saved when numbers decided opens with the section that's first on the tape" {
  tab = opened_on(numbered_save)
  expect ruling(tab) == first_on_the_tape and results(tab) == [spared, spared, spared, rejected]
}

test "a flaw that's removed and recorded again has the same section, even from a moved mark" {
  (zero, start, section) = each((0, 100, "75 to 138 mm"), (110, 1008, "983 to 28 mm, across zero"))
  tab = opened_with(joint_with(four))
  expect ruling(tab) == first_on_the_tape
  slide(tab, zero)
  tab.click("Remove flaw 1")
  expect tab.texts(css(".verdict")) == ["Accept"]
  tab.click("Flaws")
  record_flaw(tab, "Porosity", start, 13)
  tab.click("Verdict")
  if each(true, false) { tab.reload() }
  expect ruling(tab) == "Repair; Clause 4, Worst stretch; Grind out {section}"
  expect tab.texts(css(".sections small")) == ["63 mm long, and removes flaw 5"]
}

test "a shorter repair wins over one that's earlier on the tape" {
  tab = opened_with(joint_with(alike(:slag, 20, [100, 200]) + alike(:slag, 15, [300])))
  expect ruling(tab) == "Repair; Clause 4, Worst stretch; Grind out 275 to 340 mm"
}

test "a repair that spares an earlier one wins over one that's earlier on the tape" {
  tab = opened_with(joint_with(four.reversed(), earlier: [(60, 40)]))
  expect ruling(tab) == "Repair; Clause 4, Worst stretch; Grind out 155 to 218 mm"
  expect tab.texts(css(".sections small")) == ["63 mm long, and removes flaw 3"]
  expect total(tab) == "103 mm of 254 allowed"
}

test "of twelve flaws that are typed backward, the last two are taken" {
  tab = opened_with(
    joint_with(alike(:porosity, 5, List.filled_by(12, index => Mm(320 - 20 * index))))
  )
  expect ruling(tab) == "Repair; Clause 4, Worst stretch; Grind out 75 to 150 mm"
  expect leaves_at_most(tab, 50)
  expect results(tab)[8..] == [spared, "Goes with a repair", rejected, rejected]
}

test "depths are asked for lowest number first, wherever the flaws are on the tape" {
  tab = opened_with(joint_with(fusions.reversed()))
  if each(true, false) {
    answer(tab, 1, "0.5")
    answer(tab, 2, "0.5")
    expect ruling(tab) == "Repair; Clause 4, Worst stretch; Grind out 75 to 145 mm"
    expect tab.texts(css(".log .depth")) == ["0.5 mm", "0.5 mm", "Not needed"]
  } else {
    answer(tab, 1, "2.0")
    answer(tab, 2, "0.5")
    answer(tab, 3, "0.5")
    expect ruling(tab) == "Repair; Clause 4, Worst stretch; Grind out 275 to 345 mm"
  }
}

test "of equal repairs, a cut-out lists the one that's first along the tape" {
  joint = joint_with(alike(:slag, 20, [250, 150, 50]), earlier: [(400, 100)])
  tab = opened_with(joint.with_pipe(Pipe { diameter: 168.3, wall: 7.1 }))
  expect ruling(tab) == "Cut out; Clause 8, Cutting out; 25 to 95 mm"
  expect tab.is_visible("Would need repair") and total(tab) == "170 mm of 132 allowed"
  expect results(tab) == ["Goes with the weld", "Goes with the weld", rejected]
}

type Filler = repeats | sound_flaws | cracks | one_chain

// The widest pipe with sixty flaws and sixty earlier repairs. Taking any one of twelve groups will
// do, so all 4095 repairs are weighed, and a depth question has that done three times.
fn hardest_search(filler: Filler, margin: Int) -> Text {
  var joint = Joint().with_pipe(Pipe { diameter: 3000.0, wall: 30.0 })
  for index in 0..48 {
    match filler {
      :repeats => joint.add_flaw(:slag, arc(0, 100))
      :sound_flaws => joint.add_flaw(:porosity, arc(3800 + 75 * index, 20))
      :one_chain => joint.add_flaw(:crack, arc(3300 + 99 * index, 50))
      :cracks => joint.add_flaw(:crack, arc(3800 + 75 * index, 20))
    }
  }

  for index in 0..12 { joint.add_flaw(:slag, arc(150 * index, 100)) }
  for index in 0..60 { joint.add_earlier_repair(arc(157 * index, 40)) }

  standard = Standard {
    merge_gap: 49,
    slag: Limits { longest: 100, any_depth_up_to: 25, deepest: 25 },
    stretch: 2000,
    stretch_allowance: 1100,
    grind_out: :only_needed,
    margin,
    repair_share: 100,
  }

  save_of(joint, standard: standard)
}

test "the hardest searches ask for the same depth from any zero mark" {
  set_time_limit(5m)
  tab = opened_on(hardest_search(each(Filler.repeats, :sound_flaws, :cracks, :one_chain), 1000))
  asked = tab.texts(css("#question, .stakes dd"))
  expect asked[0].starts_with("How deep")
  slide(tab, 5000)
  expect tab.texts(css("#question, .stakes dd")) == asked
}
