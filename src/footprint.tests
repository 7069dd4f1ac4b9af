import ./samples { march, storm }

test "a storm covers its areas from its first day through its last" {
  gale = storm(["N1", "N2"], 3, 5)
  expect [2, 3, 4, 5, 6].filter(day => gale.covers("N2", march(day))) == [3, 4, 5]
  expect not gale.covers("N3", march(4))
}

test "a merged storm has the areas of both, and the days between them" {
  (early, late) = (storm(["N1", "N2"], 1, 2), storm(["N2", "N3"], 6, 7))
  expect early.merged_with(late) == storm(["N1", "N2", "N3"], 1, 7)
  expect late.merged_with(early) == storm(["N1", "N2", "N3"], 1, 7)
}

test "a part has no area or day that the whole lacks" {
  whole = storm(["N1", "N2"], 3, 5)
  expect whole.is_within(whole) and storm(["N2"], 4, 4).is_within(whole)
  expect not each(storm(["N3"], 3, 5), storm(["N1"], 2, 5), storm(["N1"], 3, 6)).is_within(whole)
}

test "an area has one spelling" {
  expect Area.of("SW1A-1AA") is not none
  expect Area.of(each("", "sw1a", "SW1A 1AA", " N1", "É1")) is none
}
