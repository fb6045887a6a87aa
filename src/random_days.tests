// Makes up small, crowded days, in which curfews, maintenance, seats and lateness all get in the
// way.
import random
import ./clock { format }
import ./day { AirportId, Day, Ferry }
import ./input

const codes = ["HUB", "AAA", "BBB", "CCC"]
const now = 12 * 60

pub fn random_day(seed: Int, fleet_size: Int, most_legs: Int) -> Day {
  var rng = random.new(seed)
  airports = codes.map(code => "\{\"code\": \"{code}\", \"curfews\": [{curfew(edit rng)}]}")
  var fleet = List<Text>(), flights = List<Text>(), visits = List<Text>(), grounded = List<Text>()
  for number in 0..fleet_size {
    tail = "P{number}"
    turnaround = 5 * rng.between(4, 9)
    seats = if rng.chance(0.2) { 150 } else { 180 }
    var place = if rng.chance(0.7) { 0 } else { rng.below(codes.size) }
    fleet.push(object([
      ("tail", quoted(tail)),
      ("type", quoted(if rng.chance(0.9) { "A320" } else { "B737" })),
      ("seats", "{seats}"),
      ("turnaround", "{turnaround}"),
      ("starts_at", quoted(codes[place])),
    ]))

    var minute = now - 60 + 5 * rng.below(40), flown = List<Hop>()
    for leg in 0..rng.between(if number == 0 { 1 } else { 0 }, most_legs) {
      next = if place != 0 and rng.chance(0.8) {
        0
      } else {
        (place + rng.between(1, 3)) % codes.size
      }

      arrives = minute + 5 * rng.between(8, 18)
      var fields: List<(Str, Text)> = [
        ("id", quoted("F{number}-{leg}")),
        ("aircraft", quoted(tail)),
        ("from", quoted(codes[place])),
        ("to", quoted(codes[next])),
        ("departs", time(minute)),
        ("arrives", time(arrives)),
        ("passengers", "{if rng.chance(0.05) { 0 } else { rng.between(20, seats) }}"),
      ]
      if minute < now and rng.chance(0.7) {
        departed = rng.between(minute, now)
        fields.push(("departed", time(departed)))
        flown.push(Hop { departed, lands: departed + arrives - minute, to: next })
      } else if minute < now {
        fields.push(("waiting", "true"))
      }

      flights.push(object(fields))
      place = next
      minute = arrives + turnaround + 5 * rng.below(12)
      if rng.chance(0.1) {
        visits.append(rebooked_if_missed(flown, tail, place, arrives + 10, minute + 60))
        minute += 60
      }
    }

    if rng.chance(0.2) {
      visits.push(visit(tail, place, max(minute, 22 * 60), max(minute + 60, 30 * 60)))
    }

    if number == 0 or rng.chance(0.1) {
      until = if rng.chance(0.25) { "null" } else { time(now + 5 * rng.between(6, 90)) }
      grounded.push(object([("aircraft", quoted(tail)), ("until", until)]))
    }
  }

  input.read_day(object([
    ("now", time(now)),
    ("day_ends", time(max(24 * 60, now + 140 + most_legs * 250))),
    ("grounded", list(grounded)),
    ("airports", list(airports)),
    ("aircraft", list(fleet)),
    ("flights", list(flights)),
    ("maintenance", list(visits)),
  ]))
}

// Makes up a day that a controller could give, but seldom would. All times are on the half hour, so
// that many tie. Flights may overlap, circle back to their airport or be listed out of order,
// curfews may overlap, and maintenance may be anywhere, overlap or have begun.
pub fn odd_day(seed: Int) -> Day {
  var rng = random.new(seed)
  airports = codes[..3].map(code => {
    curfews = List.filled_by(rng.below(3), _ => {
      from = 30 * rng.below(48)
      object([("from", time(from)), ("to", time(from + 30 * rng.between(1, 8)))])
    })

    object([("code", quoted(code)), ("curfews", list(curfews))])
  })

  var fleet = List<Text>(), flights = List<Text>(), visits = List<Text>(), grounded = List<Text>()
  for number in 0..3 {
    tail = "P{number}"
    var place = rng.below(2), minute = now - 30 * rng.below(5), landed: Int? = 0
    var flown = List<Hop>()
    fleet.push(object([
      ("tail", quoted(tail)),
      ("type", quoted("A320")),
      ("turnaround", "{30 * rng.below(3)}"),
      ("starts_at", quoted(codes[place])),
    ]))

    for leg in 0..rng.below(4) {
      next = rng.below(3)
      duration = 30 * rng.between(1, 3)
      has_left = landed is some(at) and at <= minute <= now and rng.chance(0.7)
      flights.push(object([
        ("id", quoted("F{number}-{leg}")),
        ("aircraft", quoted(tail)),
        ("from", quoted(codes[place])),
        ("to", quoted(codes[next])),
        ("departs", time(minute)),
        ("arrives", time(minute + duration)),
        ("passengers", "{50 * rng.below(3)}"),
        if has_left { ("departed", time(minute)) } else { ("waiting", "true") },
      ]))

      if has_left {
        flown.push(Hop { departed: minute, lands: minute + duration, to: next })
      }

      landed = if has_left { minute + duration } else { none }
      place = next
      minute += 30 * rng.between(1, 5)
    }

    while rng.chance(0.35) {
      from = now + 30 * rng.between(-3, 16)
      airport = if rng.chance(0.7) { place } else { rng.below(3) }
      visits.append(rebooked_if_missed(flown, tail, airport, from, from + 30 * rng.between(1, 6)))
    }

    if number == 0 or rng.chance(0.2) {
      until = if rng.chance(0.2) { "null" } else { time(now + 30 * rng.between(1, 8)) }
      grounded.push(object([("aircraft", quoted(tail)), ("until", until)]))
    }
  }

  rng.shuffle(edit flights)
  input.read_day(object([
    ("now", time(now)),
    ("day_ends", time(30 * rng.between(40, 56))),
    ("grounded", list(grounded)),
    ("airports", list(airports)),
    ("aircraft", list(fleet)),
    ("flights", list(flights)),
    ("maintenance", list(visits)),
  ]))
}

// Makes up a day for one plane that keeps coming back to the same few airports. With nobody to
// trade with, all that's left to choose is which flights it flies, and in what order.
pub fn lone_day(seed: Int) -> Day {
  var rng = random.new(seed), flights = List<Text>(), place = 0, minute = now
  airport_count = rng.between(2, 3)
  for leg in 0..rng.between(3, 6) {
    next = (place + rng.between(1, airport_count - 1)) % airport_count
    arrives = minute + 5 * rng.between(8, 14)
    flights.push(object([
      ("id", quoted("F{leg}")),
      ("aircraft", quoted("P")),
      ("from", quoted(codes[place])),
      ("to", quoted(codes[next])),
      ("departs", time(minute)),
      ("arrives", time(arrives)),
      ("passengers", "{rng.between(20, 180)}"),
    ]))

    place = next
    minute = arrives + 30 + 5 * rng.below(6)
  }

  repaired = now + 5 * rng.between(6, 72)
  input.read_day(object([
    ("now", time(now)),
    ("day_ends", time(28 * 60)),
    ("grounded", list([object([("aircraft", quoted("P")), ("until", time(repaired))])])),
    ("airports", list(codes.map(code => object([("code", quoted(code))])))),
    ("aircraft", `[{"tail": "P", "type": "A320", "turnaround": 30, "starts_at": "HUB"}]`),
    ("flights", list(flights)),
  ]))
}

// Makes up a day for one plane whose route crosses itself. Airports close for hours on end, and its
// maintenance is booked with no regard to its schedule, so it may have to find another way round.
pub fn tangled_day(seed: Int) -> Day {
  var rng = random.new(seed), flights = List<Text>(), place = 0, minute = now
  for leg in 0..rng.between(4, 7) {
    next = (place + rng.between(1, codes.size - 1)) % codes.size
    arrives = minute + 5 * rng.between(6, 12)
    flights.push(object([
      ("id", quoted("F{leg}")),
      ("aircraft", quoted("P")),
      ("from", quoted(codes[place])),
      ("to", quoted(codes[next])),
      ("departs", time(minute)),
      ("arrives", time(arrives)),
      ("passengers", "{rng.between(20, 180)}"),
    ]))

    place = next
    minute = arrives + 30
  }

  airports = codes.map(code => {
    closure = object([("from", time(now + 30 * rng.below(16))), ("to", time(6 * 60))])
    object([
      ("code", quoted(code)),
      ("curfews", if rng.chance(0.2) { "[{closure}]" } else { "[]" }),
    ])
  })

  visits = List.filled_by(rng.below(3), _ => {
    from = now + 30 * rng.between(4, 24)
    visit("P", rng.below(codes.size), from, from + 30)
  })

  repaired = now + 5 * rng.between(1, 24)
  input.read_day(object([
    ("now", time(now)),
    ("day_ends", time(28 * 60)),
    ("grounded", list([object([("aircraft", quoted("P")), ("until", time(repaired))])])),
    ("airports", list(airports)),
    ("aircraft", `[{"tail": "P", "type": "A320", "turnaround": 30, "starts_at": "HUB"}]`),
    ("flights", list(flights)),
    ("maintenance", list(visits)),
  ]))
}

// Lists ferries on some of a day's routes, or on all of them. They may score nothing, or more than
// a canceled flight.
pub fn with_ferries(take today: Day, seed: Int) -> Day {
  var rng = random.new(seed + 1_000_000)
  share = [0.2, 0.5, 1.0][rng.below(3)]
  today.weights.ferry_minute = [0, 20, 100, 100, 100, 900][rng.below(6)]
  for from in 0..today.airports.size {
    for to in 0..today.airports.size {
      if from == to or not rng.chance(share) { continue }
      today.ferries.push(Ferry {
        from: AirportId(from),
        to: AirportId(to),
        minutes: 15 * rng.between(2, 6),
        earliest: if rng.chance(0.2) { now + 30 * rng.between(-2, 12) } else { none },
      })
    }
  }

  today
}

// Makes each of a day's planes one of three types, of which two or all three are a family.
pub fn with_families(take today: Day, seed: Int) -> Day {
  var rng = random.new(seed + 2_000_000)
  has_outsider = rng.chance(0.3)
  for edit aircraft in today.aircraft {
    kind = ["A320", "A320", "A321", "A321", "A319"][rng.below(5)]
    aircraft.kind = kind
    aircraft.family = if has_outsider and kind == "A319" { kind } else { "A320" }
  }

  today
}

// Draws one of each kind of small day, with ferries.
pub fn ferry_days(seed: Int) -> List<Day> {
  [random_day(seed, 3, 3), odd_day(seed), tangled_day(seed), lone_day(seed)].map(
    today => with_ferries(today, seed)
  )
}

fn curfew(edit rng: random.Rng) -> Text {
  from = 30 * rng.between(30, 47)
  match rng.below(4) {
    0 => ""
    1 => object([("from", time(from)), ("to", time(from + 45))])
    else => object([("from", time(max(from, 21 * 60))), ("to", time(6 * 60))])
  }
}

// A flight that has departed.
data Hop { departed: Int, lands: Int, to: Int }

// A file with missed maintenance is refused, so this books just what's left of it, if anything.
fn rebooked_if_missed(flown: [Hop], tail: Str, place: Int, from: Int, to: Int) -> List<Text> {
  is_missed = any minute in from..min(to, now) {
    flown.last_where(hop => hop.departed <= minute) is some(hop)
      and (minute < hop.lands or hop.to != place)
  }

  start = if is_missed { now } else { from }
  if start < to { [visit(tail, place, start, to)] } else { [] }
}

fn visit(tail: Str, place: Int, from: Int, to: Int) -> Text {
  object([
    ("aircraft", quoted(tail)),
    ("airport", quoted(codes[place])),
    ("from", time(from)),
    ("to", time(to)),
  ])
}

fn quoted(text: Str) -> Text { "\"{text}\"" }
fn time(minute: Int) -> Text { quoted(format(minute)) }
fn list(items: [Text]) -> Text { "[{items.join(", ")}]" }

fn object(fields: [(Str, Text)]) -> Text {
  "\{{fields.map(((name, value)) => "{quoted(name)}: {value}").join(", ")}}"
}
