import ./helpers { arc, cover_of }

test "the worst stretch can lie across the zero mark" {
  survey = Survey(cover_of(1000, [(400, 35), (50, 20), (900, 20), (55, 20)]), 300)
  expect survey.worst() == some(Worst { arc: arc(900, 300), load: 45 })
}

test "only the part of a flaw that's inside a stretch counts" {
  survey = Survey(cover_of(1000, [(0, 30), (290, 25)]), 300)
  expect survey.worst()?.load == 40
  expect survey.crowds(arc(290, 25), 39) and not survey.crowds(arc(290, 25), 40)
}

test "a stretch that's longer than the ring counts nothing twice" {
  expect Survey(cover_of(100, [(10, 30)]), 300).worst()
    == some(Worst { arc: arc(10, 100), load: 30 })
}

expect Survey(cover_of(100, []), 30).worst() is none
