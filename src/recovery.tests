import ./helpers { noon_with, summary }

// With this edit, no other aircraft can stand in for the grounded one.
const only_of_its_type = ("A320", "B737")

fn plans_with(edits: [(Str, Str)]) -> List<Text> {
  today = noon_with(edits)
  best_plans(today).map(found => "{found.cost(today).score}: {summary(today, found)}")
}

test "a short repair ranks the delay first, and a long one the cancellation" {
  expect plans_with([only_of_its_type, ("16:30", "13:00")])
    == ["8560: XA11 G-ALFA@13:00, XA12 G-ALFA@14:55", "93000: XA11 canceled, XA12 canceled"]
  expect plans_with([only_of_its_type, ("16:30", "16:29")]) == [
    "93000: XA11 canceled, XA12 canceled",
    "102249: XA11 G-ALFA@16:29, XA12 G-ALFA@18:24, XA13 G-ALFA@20:19",
  ]
}

test "the controller's weights change the ranking" {
  weights = (`"now"`, `"weights": {"canceled_passenger": 10}, "now"`)
  expect plans_with([only_of_its_type, ("16:30", "13:00"), weights])
    == ["3100: XA11 canceled, XA12 canceled", "8560: XA11 G-ALFA@13:00, XA12 G-ALFA@14:55"]
}

test "a repair that's done in time needs just one plan, which changes nothing" {
  expect plans_with([("16:30", "12:30")]) == ["0: "]
}

test "there's no plan if the fleet can't get into position" {
  expect plans_with([only_of_its_type, (`, "until": "16:30"`, "")]) == []
}
