fn span(start: Size, end: Size) -> Span { Span { start, end } }

test "a stretch that's too long keeps its start" {
  expect longest([Limit { room: 4, spans: [span(2, 12)] }], span(2, 12)) == span(2, 6)
}

test "words that a limit isn't on are free" {
  expect longest([Limit { room: 2, spans: [span(0, 6)] }], span(0, 10)) == span(4, 10)
  expect longest([], span(3, 9)) == span(3, 9)
}

test "forbidden words split a stretch, and the longer side wins" {
  expect longest([Limit { room: 0, spans: [span(3, 5)] }], span(0, 10)) == span(5, 10)
  expect longest([Limit { room: 0, spans: [span(4, 6)] }], span(0, 10)) == span(0, 4)
  expect longest([Limit { room: 0, spans: [span(0, 10)] }], span(0, 10)).size() == 0
}
