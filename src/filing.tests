import ./samples { march, storm }

const ann = 7
const chosen = Filing { candidates: [1, 2, 3], event_id: 2, chosen_by: ann }

test "an event has to cover both the area and the date" {
  events = [
    Event { id: 1, footprint: storm(["N1"], 1, 3) },
    Event { id: 2, footprint: storm(["N1", "N2"], 3, 5) },
  ]
  expect events_covering(events, "N1", march(3)) == [1, 2]
  expect events_covering(events, "N2", march(3)) == [2]
  expect events_covering(events, "N2", march(2)).is_empty()
}

test "a claim is filed under its only event, and waits if it has two" {
  filed = Filing {}.with_candidates([1])
  expect filed == Filing { candidates: [1], event_id: 1 }
  expect filed.with_candidates([1, 2]) == Filing { candidates: [1, 2] }
  expect filed.with_candidates([]) == Filing {}
}

test "a choice stands while the events that lost it go away" {
  expect chosen.with_candidates([1, 2])
    == Filing { candidates: [1, 2], event_id: 2, chosen_by: ann }
  expect chosen.with_candidates([2]) == Filing { candidates: [2], event_id: 2 }
}

test "a choice lapses when its event goes, or a new one covers the claim" {
  expect chosen.with_candidates([1, 3]) == Filing { candidates: [1, 3] }
  expect chosen.with_candidates([2, 4]) == Filing { candidates: [2, 4] }
  expect chosen.with_candidates([]) == Filing {}
}

test "a person can only choose among several events that cover the claim" {
  expect Filing { candidates: [1, 2, 3] }.with_choice(2, ann) == chosen
  expect chosen.with_choice(4, ann) is none
  expect Filing { candidates: [1], event_id: 1 }.with_choice(1, ann) is none
}

test "a manager's choice settles only a claim that's left with new candidates and no event" {
  choices: Choices = Map.of_pairs([([1, 2], Choice { event_id: 1, chosen_by: 9 })])
  settled = Filing { candidates: [1, 2], event_id: 1, chosen_by: 9 }
  expect Filing { candidates: [1, 2, 3] }.refiled([1, 2], choices) == settled
  expect Filing { candidates: [2], event_id: 2 }.refiled([1, 2], choices) == settled
  expect chosen.refiled([1, 2], choices) == Filing { ..chosen, candidates: [1, 2] }
  expect Filing { candidates: [1, 2] }.refiled([1, 2], choices).event_id is none
  expect Filing {}.refiled([1, 2, 3], choices).event_id is none
}
