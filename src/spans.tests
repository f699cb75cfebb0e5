type Small = Int where 0 <= it <= 12

fn span(start: Int, end: Int) -> Span { Span { start, end } }

test "spans that only touch, or are empty, don't overlap" {
  expect span(0, 5).overlaps(span(4, 9))
  expect not span(0, 5).overlaps(span(5, 9))
  expect not span(0, 5).overlaps(span(3, 3))
}

test "busy spans may be unsorted and may overlap" {
  expect span(0, 20).without([span(15, 25), span(4, 8), span(2, 6)]) == [span(0, 2), span(8, 15)]
  expect span(0, 20).without([span(5, 5)]) == [span(0, 20)]
  expect span(3, 3).without([]).is_empty()
}

test "the free stretches are the runs of free minutes" (pairs: List<(Small, Small)>) {
  busy = pairs.map(((start, length)) => span(2 * start, 2 * start + length / 2))
  var runs = List<Span>()
  for minute in 1..24 {
    if busy.any(taken => taken.start <= minute < taken.end) { continue }
    start = if runs.last()?.end == minute { runs.pop()?.start else minute } else { minute }
    runs.push(span(start, minute + 1))
  }

  expect span(1, 24).without(busy) == runs
}
