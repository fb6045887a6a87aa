// Lets a test spell out a day with a line for each thing in it. The lines are of these kinds, and a
// word such as seats=180 gives any other field of that line's entry in the file.
//
//   now 12:00                                  12:00 if it's left out
//   day_ends 23:00                             23:00 if it's left out
//   airports HUB AAA BBB
//   curfew AAA 23:00 06:00
//   plane N1 A320 HUB seats=180                with a turnaround of 30 if it's left out
//   grounded N1 until=14:00
//   flight F1 N1 HUB-AAA 13:00 14:00 150       the last number is its passengers
//   maintenance N1 HUB 22:00 05:00+1
//   ferry HUB-AAA 55 earliest=12:30
//   family A320 A321
//   weights swapped_flight=3000
import json
import ./day { Day }
import ./input

pub fn to_day(sketch: Str) -> Day { input.read_day(to_json(sketch)) }

pub fn to_json(sketch: Str) -> Text {
  lines = sketch.lines().map(line => line.words().list()).filter(words => not words.is_empty())
  var fields = Map<Text, Text>(), lists = Map<Text, List<Text>>()
  fields["now"] = value("12:00")
  fields["day_ends"] = value("23:00")
  for words in lines {
    match words {
      ["now" | "day_ends", time] => fields[words[0]] = value(time)
      ["weights", ..] => fields["weights"] = object([], words)
      ["airports", ..] => lists["airports"] = words[1..].map(code => airport(code, lines))
      ["curfew", code, _, _] => expect lines.any(line => line[0] == "airports" and line.has(code))
      else => {
        Entry { list, text } = entry(words)
        lists.get_or_insert(list, []).push(text)
      }
    }
  }

  for name, entries in lists { fields[name] = array(entries) }
  "\{{fields.map((name, text) => "{value(name)}: {text}").join(",\n")}}"
}

// The JSON for one line, and the name of the file's list that it belongs in.
pub data Entry { list: Text, text: Text }

pub fn entry(words: [Str]) -> Entry {
  match words.filter(word => not word.has('='))[..] {
    ["plane", tail, kind, at] => {
      usual = [("tail", tail), ("type", kind), ("starts_at", at), ("turnaround", "30")]
      Entry { list: "aircraft", text: object(usual, words) }
    }
    ["grounded", tail] => Entry { list: "grounded", text: object([("aircraft", tail)], words) }
    ["flight", id, tail, route, departs, arrives, passengers] => {
      (from, some(to)) = route.cut('-') else panic("a route reads HUB-AAA")
      places = [("id", id), ("aircraft", tail), ("from", from), ("to", to)]
      numbers = [("departs", departs), ("arrives", arrives), ("passengers", passengers)]
      Entry { list: "flights", text: object(places[..] + numbers[..], words) }
    }
    ["maintenance", tail, code, from, to] => {
      booking = [("aircraft", tail), ("airport", code), ("from", from), ("to", to)]
      Entry { list: "maintenance", text: object(booking, words) }
    }
    ["ferry", route, minutes] => {
      (from, some(to)) = route.cut('-') else panic("a route reads HUB-AAA")
      Entry {
        list: "ferries",
        text: object([("from", from), ("to", to), ("minutes", minutes)], words),
      }
    }
    ["family", ..] => Entry { list: "families", text: array(words[1..].map(kind => value(kind))) }
    else => panic("a sketch has no such kind of line")
  }
}

fn airport(code: Str, lines: [List<Str>]) -> Text {
  curfews = lines
    .filter(words => words[0] == "curfew" and words[1] == code)
    .map(words => object([("from", words[2]), ("to", words[3])], []))
  "\{\"code\": {value(code)}, \"curfews\": {array(curfews)}}"
}

// Has these fields, and those that the words give by name.
fn object(given: [(Str, Str)], words: [Str]) -> Text {
  var fields = Map<Text, Text>()
  for (name, text) in given { fields[name] = value(text) }
  for word in words {
    if word.cut('=') is (name, some(text)) { fields[name] = value(text) }
  }

  "\{{fields.map((name, text) => "{value(name)}: {text}").join(", ")}}"
}

fn array(items: [Text]) -> Text { "[{items.join(", ")}]" }

fn value(word: Str) -> Text {
  if word == "true" or word.to_int() is not none { word } else { json.quote(word) }
}

test "a sketch makes the file that a controller would write" {
  sketched = to_day("""
    day_ends 01:00+1
    airports HUB AAA
    curfew AAA 23:00 06:00
    plane N1 A320 HUB seats=180
    plane N2 A321 AAA seats=220 turnaround=45
    grounded N1 until=14:00
    flight F1 N1 HUB-AAA 11:00 12:00 150 waiting=true
    maintenance N2 AAA 22:00 05:00+1
    ferry HUB-AAA 55 earliest=12:30
    family A320 A321
    weights swapped_flight=3000
    """)
  expect sketched == input.read_day(
    `{"now": "12:00", "day_ends": "01:00+1", "grounded": [{"aircraft": "N1", "until": "14:00"}],`
      + `"airports": [{"code": "HUB"},`
      + `{"code": "AAA", "curfews": [{"from": "23:00", "to": "06:00"}]}],`
      + `"aircraft": [`
      + `{"tail": "N1", "type": "A320", "seats": 180, "turnaround": 30, "starts_at": "HUB"},`
      + `{"tail": "N2", "type": "A321", "seats": 220, "turnaround": 45, "starts_at": "AAA"}],`
      + `"flights": [{"id": "F1", "aircraft": "N1", "from": "HUB", "to": "AAA",`
      + `"departs": "11:00", "arrives": "12:00", "passengers": 150, "waiting": true}],`
      + `"maintenance": [{"aircraft": "N2", "airport": "AAA", "from": "22:00", "to": "05:00+1"}],`
      + `"ferries": [{"from": "HUB", "to": "AAA", "minutes": 55, "earliest": "12:30"}],`
      + `"families": [["A320", "A321"]], "weights": {"swapped_flight": 3000}}`
  )
}
