fn marked(anchor: Mm, places: [Mm]) -> Arc? {
  ring = Ring { girth: 100 }
  var stroke = Stroke { anchor }
  for place in places { stroke = stroke.moved_to(ring, place) }

  stroke.arc(ring)
}

expect marked(90, [95, 5]) == Arc { start: 90, length: 15 }
expect marked(5, [95, 90]) == Arc { start: 90, length: 15 }
expect marked(0, [40, 80]) == Arc { start: 0, length: 80 }
expect marked(0, [40, 80, 20]) == Arc { start: 0, length: 100 }
expect marked(10, [30, 10]) is none
