// Times within a shot, and lengths of footage, as a crew writes them: 0:07, 12:30 or 1:02:05.
import ./shot { Second }

pub fn time_text(seconds: Int) -> Text {
  (hours, minutes) = (seconds / 3600, seconds / 60 % 60)
  rest = (seconds % 60).zero_pad(2)
  if hours == 0 { "{minutes}:{rest}" } else { "{hours}:{minutes.zero_pad(2)}:{rest}" }
}

// A plain number is read as seconds.
pub fn read_time(text: Str) -> Second? {
  parts = text.trim().split(':').list()
  if parts.size > 3 { return none }
  var total: Second = 0
  for i, part in parts {
    amount = try Second.of(try part.parse_digits(10))
    if i > 0 and (part.size != 2 or amount >= 60) { return none }
    total = try Second.of(total * 60 + amount)
  }

  total
}

pub type SpanProblem = unreadable_start | unreadable_end | backward | past_the_end

// Reads the two times that were typed for a mark in a shot of this length.
pub fn read_span(from_text: Str, to_text: Str, length: Second) -> (Second, Second)
    fails SpanProblem {
  claim if succeeds { result.0 < result.1 <= length }

  from = read_time(from_text) else fail SpanProblem.unreadable_start
  to = read_time(to_text) else fail SpanProblem.unreadable_end
  if to <= from { fail SpanProblem.backward }
  if to > length { fail SpanProblem.past_the_end }
  (from, to)
}

const ruler_steps = [1, 2, 5, 10, 15, 30, 60, 120, 300, 600, 900, 1800, 3600, 7200, 14_400]

// Round times at which to label a ruler. There are at most six, and none crowds its end.
pub fn ruler_ticks(length: Second) -> List<Int> {
  step = ruler_steps.first_where(it => it * 6 >= length) else panic("the last step fits a day")
  List.filled_by(6, i => i * step).filter(tick => tick * 10 <= length * 9)
}

expect [0, 7, 750, 3725].map(time_text) == ["0:00", "0:07", "12:30", "1:02:05"]
expect read_time(" 90 ") == 90
expect ruler_ticks(95) == [0, 30, 60] and ruler_ticks(1) == [0]

test "a time reads back as it was written" (seconds: Second) {
  expect read_time(time_text(seconds)) == seconds
}

test "a mistyped time is refused" {
  text =
    each("", "1:5", "1:60", "-3", "1.5", ":10", "1:00:00:00", "25:00:00", "99999999999999999999")
  expect read_time(text) is none
}
