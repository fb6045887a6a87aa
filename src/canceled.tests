import ./helpers { Edit, a319, flight_id, one_family, noon_with }

fn trips_of(names: Str, edits: [Edit] = []) -> List<Text> {
  today = noon_with(edits)
  trips(today, names.words().map(name => flight_id(today, name)))
    .map(trip => trip.map(id => today.flights[id].name).join(" "))
}

test "round trips that are in one piece stay as they are" {
  expect trips_of("XA11 XA12 XA21 XA22") == ["XA11 XA12", "XA21 XA22"]
  expect trips_of("XA12 XA21 XA22 XA11") == ["XA12 XA21 XA22 XA11"]
}

test "a round trip is found among one-way flights, and past a dead end" {
  expect trips_of("XA12 XA21 XA22 XA13") == ["XA12", "XA21 XA22", "XA13"]
  expect trips_of("XA32 XA13 XA23") == ["XA32 XA23", "XA13"]
}

test "flights of different families don't make a round trip" {
  expect trips_of("XA32 XA23", [(`"A320", "seats": 168`, `"B737", "seats": 168`)])
    == ["XA32", "XA23"]
}

test "flights of two types make a round trip if those are of one family" {
  expect trips_of("XA32 XA23", [a319, one_family]) == ["XA32 XA23"]
}
