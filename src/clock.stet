// Times of day, and the curfews that repeat on every day.

pub const minutes_per_day = 24 * 60

// Minutes since the midnight that began today, on the one clock that all of the airports share.
pub type Minute = Int

// A time as people write it: "23:40" is today, "00:25+1" tomorrow and "22:10-1" yesterday.
pub data Time { minute: Minute }

pub Time is Shown {
  fn text(self) -> Text { format(@minute) }
}

pub Time is FromText {
  misfit = "must be a time such as 09:05, or 00:30+1 for tomorrow"

  fn read(text: Str) -> Time? { Time { minute: try parse(text) } }
}

pub fn parse(text: Str) -> Minute? {
  bytes = text.bytes
  if bytes.size < 5 or bytes[2] != ':' { return none }
  hours = try bytes[..2].parse_digits(10)
  minutes = try bytes[3..5].parse_digits(10)
  if hours > 23 or minutes > 59 { return none }

  days = match bytes[5..] {
    [] => 0
    ['+', digit] => Int(try digit.to_digit(10))
    ['-', digit] => -Int(try digit.to_digit(10))
    else => return none
  }

  days * minutes_per_day + Int(hours) * 60 + Int(minutes)
}

pub fn format(minute: Minute) -> Text {
  days = minute.floor_div(minutes_per_day)
  of_day = minute.floor_mod(minutes_per_day)
  suffix = if days > 0 { "+{days}" } else if days < 0 { "{days}" } else { "" }
  "{(of_day / 60).zero_pad(2)}:{(of_day % 60).zero_pad(2)}{suffix}"
}

pub type MinuteOfDay = Int where 0 <= it < minutes_per_day

// The airport closes at `from` and opens again at `to`, which is on the next day if it's earlier.
pub data Curfew { from: MinuteOfDay, to: MinuteOfDay }

// Returns the minutes until this curfew lifts, which is 0 if it isn't in force.
pub fn Curfew.wait(self, minute: Minute) -> Int {
  length = if @from <= @to { @to - @from } else { @to - @from + minutes_per_day }
  elapsed = (minute - @from).floor_mod(minutes_per_day)
  if elapsed < length { length - elapsed } else { 0 }
}
