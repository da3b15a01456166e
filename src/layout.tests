fn bordering(pattern: Pattern, row: Ordinal, position: Ordinal) -> Text {
  pattern.around(Place { row, position }).sorted().map(it => "{it.row}/{it.position}").join(" ")
}

expect bordering(:square, 2, 5) == "1/4 1/5 1/6 2/4 2/6 3/4 3/5 3/6"
expect bordering(:even_rows_shifted, 2, 5) == "1/5 1/6 2/4 2/6 3/5 3/6"
expect bordering(:even_rows_shifted, 3, 5) == "2/4 2/5 3/4 3/6 4/4 4/5"
expect bordering(:odd_rows_shifted, 2, 5) == "1/4 1/5 2/4 2/6 3/4 3/5"
expect bordering(:square, 1, 1) == "1/2 2/1 2/2"
expect bordering(:square, 10_000, 10_000) == "9999/9999 9999/10000 10000/9999"

fn in_row(row: Ordinal, first: Ordinal, last: Ordinal) -> Span { Span { row, first, last } }

test "a row may have a gap, but no overlap" {
  places = places_in([in_row(1, 5, 6), in_row(1, 1, 3)])
  expect places.keys().map(it => it.position).sorted() == [1, 2, 3, 5, 6]
  expect places_in([in_row(1, 1, 3), in_row(1, 3, 6)]) fails :overlapping_spans
}

test "a layout has from 1 to 100,000 tubes" {
  expect places_in([]) fails :no_tubes
  full = List.filled_by(10, i => in_row(i + 1, 1, 10_000))
  expect places_in(full).size == 100_000
  expect places_in(full + [in_row(11, 1, 1)]) fails :too_many_tubes
}

test "spreading stops at a gap, or at its limit" {
  start = Place { row: 1, position: 3 }
  whole = Pattern.square.spread(start, it => it.row == 1 and it.position != 5)
  expect whole.map(it => it.position) == [3, 2, 4, 1]
  expect Pattern.square.spread(start, it => it.row == 1, limit: 3) == whole[..3]
}
