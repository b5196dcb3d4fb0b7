import ./logbook { Gate }

test "text that isn't a range" {
  text = each("", "Weir", "Weir-", "-Weir", "5-05", "Ford-Weir-9", "1.5-Weir", "2nd-Weir")
  expect Range.read(text) is none
}

test "a gate stands for its metre, at either end" (span: Span) {
  book = Logbook {
    gates: [
      Gate { bank: "south", metre: 7, name: "Weir" },
      Gate { bank: "north", metre: span.from, name: "Mill Bridge" },
      Gate { bank: "north", metre: span.to, name: "Weir" },
    ],
  }

  lower_ends: List<Text> = ["{span.from}", "mill bridge"]
  upper_ends: List<Text> = ["{span.to}", "WEIR"]
  for lower in lower_ends {
    for upper in upper_ends {
      expect Range.read("{lower}-{upper}")?.span_on("north", book) == span
      expect Range.read("{upper}-{lower}")?.span_on("north", book) == span
    }
  }
}
