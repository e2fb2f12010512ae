import ./helpers { arc }

expect span(Ring { girth: 100 }, arc(90, 10)) == "90 to 100 mm"
expect span(Ring { girth: 100 }, arc(90, 11)) == "90 to 1 mm, across zero"
expect span(Ring { girth: 100 }, arc(90, 100)) == "all the way round"
expect [0, 25, 26, 59].map(index => section_letter(index)) == ["A", "Z", "AA", "BH"]
