fn span(start: Tick, end: Tick) -> Span { Span { start, end } }

test "cuts may overlap, and come in any order" {
  expect without([span(0, 10), span(20, 30)], [span(8, 22), span(2, 4), span(3, 5)])
    == [span(0, 2), span(5, 8), span(22, 30)]
  expect inside([span(0, 10)], [span(4, 20), span(2, 6)]) == [span(2, 10)]
  expect gaps([]) == [whole] and gaps([whole]).is_empty()
}

test "spans that overlap or adjoin are merged, in order" {
  expect merged([span(20, 30), span(4, 9), span(2, 6), span(9, 10)]) == [span(2, 10), span(20, 30)]
}

test "fractions are rounded outward, and cut off at the ends" {
  expect Span.between(-F64.infinity(), F64.infinity()) == whole
  expect Span.between(1.0, 2.0) == span(ticks_per_line - 1, ticks_per_line)
  expect Span.between(0.1, 0.3) is some(part) and part.low() < 0.1 and part.high() > 0.3
  expect Span.between(1.1, 2.0) is none and Span.between(-2.0, -0.1) is none
  expect Span.between(0.6, 0.4) is none
}
