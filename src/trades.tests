type Stop = Int where 0 <= it <= 2
type Stops = List<Stop> where 1 <= it.size <= 9

// Numbers its flights from `first`.
fn chain(first: Int, stops: [Int]) -> Chain {
  Chain {
    flights: List.filled_by(stops.size - 1, i => FlightId(first + i)),
    stops: stops.map(stop => AirportId(stop)),
    end: AirportId(stops[stops.size - 1]),
  }
}

fn numbers(line: [FlightId]) -> Text { line.map(id => "{Int(id)}").join(" ") }

test "two aircraft trade where they meet, and may trade back where they meet again" {
  var found = List<Text>()
  each_trade(chain(0, [0, 1, 0, 2]), chain(10, [0, 3]), :at_one_airport, (mine, _, theirs, _) => {
    found.push("{numbers(mine)} | {numbers(theirs)}")
  })

  expect found == ["2 | 0 1 10", "10 | 0 1 2", "0 1 10 | 2"]
}

test "a round trip can be put off" {
  var found = List<Text>()
  each_reordering(chain(0, [0, 1, 0, 2, 0, 3]), :at_one_airport, line => found.push(numbers(line)))
  expect found == ["2 3 0 1 4"]
}

test "two flights of the same route can change places" {
  var found = List<Text>()
  each_reordering(chain(0, [0, 1, 0, 1]), :at_one_airport, line => found.push(numbers(line)))
  expect found == ["2 1 0"]
}

test "two ways between the same airports can change places, though their stops differ" {
  var found = List<Text>()
  each_reordering(chain(0, [0, 1, 2, 0, 3, 2]), :at_one_airport, line => found.push(numbers(line)))
  expect found == ["3 4 2 0 1"]
}

test "no trade loses a flight, breaks a chain or moves the fleet" (first: Stops, second: Stops) {
  mine = chain(0, first)
  theirs = chain(first.size, second)
  stops = first + second  // Flight f goes from stops[f] to stops[f + 1].
  each_trade(mine, theirs, :at_one_airport, (my_line, my_end, their_line, their_end) => {
    expect (my_line + their_line).sorted() == mine.flights + theirs.flights
    ends = [follow(stops, first[0], my_line), follow(stops, second[0], their_line)]
    expect ends.map(end => Int(end)) == [Int(my_end), Int(their_end)]
    expect ends.sorted() == [first[first.size - 1], second[second.size - 1]].sorted()
  })

  each_reordering(mine, :at_one_airport, line => {
    expect line.sorted() == mine.flights
    expect follow(stops, first[0], line) == first[first.size - 1]
  })
}

test "lines that never meet can trade their flights, their ends or both" {
  var found = List<Text>()
  each_trade(chain(0, [0, 1]), chain(10, [2]), :anywhere, (mine, my_end, theirs, their_end) => {
    found.push("{numbers(mine)} to {Int(my_end)} | {numbers(theirs)} to {Int(their_end)}")
  })

  expect found == [" to 2 | 0 to 1", " to 1 | 0 to 2", "0 to 2 |  to 1"]
}

test "wherever lines are cut, no flight or place for the night is lost" (
  first: Stops,
  second: Stops,
) {
  mine = chain(0, first)
  theirs = chain(first.size, second)
  each_trade(mine, theirs, :anywhere, (my_line, my_end, their_line, their_end) => {
    expect (my_line + their_line).sorted() == mine.flights + theirs.flights
    expect [my_end, their_end].sorted() == [mine.end, theirs.end].sorted()
  })

  each_reordering(mine, :anywhere, line => { expect line.sorted() == mine.flights })
}

// Returns where a line ends.
fn follow(stops: [Stop], start: Stop, line: [FlightId]) -> Stop {
  var position = start
  for flight in line {
    expect stops[Int(flight)] == position
    position = stops[Int(flight) + 1]
  }

  position
}
