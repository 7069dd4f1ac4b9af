import ./samples { filed, roof }

test "a later report in the same event is flagged against each earlier one" {
  claims = [filed(roof(1, 5), 9), filed(roof(2, 1), 9), filed(roof(3, 3), 9)]
  expect claims.map(report => possible_originals(report, claims)) == [[], [1], [1, 2]]
}

test "reports in different events, or in none, are only flagged if they have the same date" {
  expect possible_originals(filed(roof(2, 5), 9), [filed(roof(1, 1), 8)]).is_empty()
  expect possible_originals(roof(2, 5), [roof(1, 1)]).is_empty()
  expect possible_originals(filed(roof(2, 1), 9), [filed(roof(1, 1), 8)]) == [1]
}

test "a report is flagged against a waiting one just if it's filed under one of its candidates" {
  var first = roof(1, 1), second = roof(2, 2)
  first.filing.candidates = [7, 8]
  expect [7, 8, 9].map(id => possible_originals(filed(second, id), [first])) == [[1], [1], []]
  second.filing.candidates = [7, 8]
  expect possible_originals(second, [first]).is_empty()
}

test "other damage, another property and a withdrawn report aren't repeated" {
  var first = roof(1, 1)
  match each(0..3) {
    0 => first.loss.damage = :windows
    1 => first.loss.property_id = 2
    else => first.loss.is_withdrawn = true
  }

  expect possible_originals(roof(2, 1), [first]).is_empty()
}

fn separated(review: Review, ids: [Int]) -> Review {
  as_separate(Claim { ..roof(3, 1), review }, ids.map(id => roof(id, 1)))
}

test "being separate from one report doesn't clear a claim of repeating another" {
  third = Claim { ..roof(3, 1), review: separated(Review {}, [2]) }
  expect possible_originals(third, [roof(1, 1), roof(2, 1)]) == [1]
}

test "a person can change their verdict" {
  repeat = as_repeat(separated(Review {}, [1, 2, 2]), 1)
  expect repeat == Review { repeat_of: 1, separate_from: [2] }
  expect separated(repeat, [2]) == repeat
  expect separated(repeat, [1]) == Review { separate_from: [2, 1] }
}

test "a claim gives up an original's place if it's called a repeat of that, but not of another" {
  freed = as_separate(Claim { ..roof(3, 1), review: Review { repeat_of: 1 } }, [roof(1, 1, 0)])
  expect freed == Review { separate_from: [1], in_place_of: [1] }
  expect as_repeat(freed, 1) == Review { repeat_of: 1 }
  expect as_repeat(freed, 2) == Review { ..freed, repeat_of: 2 }
}
