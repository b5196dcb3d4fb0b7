type Mark = Int where 0 <= it <= 12

fn north(from: Metres, to: Metres) -> Stretch { Stretch { bank: "north", span: Span { from, to } } }

expect Span.read("200-900") == Span { from: 200, to: 900 }
expect Span.read("900-200") == Span { from: 200, to: 900 }

test "text that isn't a span" {
  text = each("", "5", "5-", "-5", "5-5", "1-2-3", "1.5-3", "a-b", "0-9223372036854775808")
  expect Span.read(text) is none
}

test "a span reads back" (span: Span) { expect Span.read("{span}") == span }

test "stretches that touch, or are on other banks, don't overlap" {
  expect north(0, 101).overlaps(north(100, 200))
  expect not north(0, 100).overlaps(north(100, 200))
  expect not north(0, 100).overlaps(Stretch { ..north(0, 100), bank: "south" })
}

test "two overlapping walks make three parts, beside what's left of the bank" {
  expect split(north(0, 1000), [north(400, 900), north(0, 600)])
    == [north(0, 400), north(400, 600), north(600, 900), north(900, 1000)]
}

test "each metre is in one part, and no part crosses a walk's end" (ends: List<(Mark, Mark)>) {
  walks = ends.filter(((a, b)) => a < b).map(((a, b)) => north(a, b))
  parts = split(north(2, 10), walks)
  for metre in 0..12 {
    expected = if 2 <= metre < 10 { 1 } else { 0 }
    expect parts.count(part => part.span.from <= metre < part.span.to) == expected
  }

  expect parts.all(part => walks.all(walk => walk.contains(part) or not walk.overlaps(part)))
}
