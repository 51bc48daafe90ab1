test "a held note is one long span, and a repeated one is two" {
  var part = Part([72, 72])
  part.linger(1)
  expect clarinet_spans(part)
    == [Span { pitch: 72, start: 0, beats: 1 }, Span { pitch: 72, start: 1, beats: 2 }]
}

expect bassoon_spans([48, 48, 50]).map(span => (span.start, span.beats)) == [(0, 2), (2, 1)]
expect zigzag(0, 30) == "M 0 0 L -8 10 L 8 20 L 0 30"
