// A camera's frame rates, and the timecodes that it names its frames by.

// The camera takes exactly `frames` frames in `seconds` seconds, and its timecode counts `base` of
// them to a second. Drop-frame keeps up with the clock by skipping the first `skipped` numbers of
// each minute, except every tenth.
pub table Rate   | label: Str         | frames: Int | seconds: Int | base: Int | skipped: Int {
  fps_23_976     | "23.976"           | 24_000      | 1001         | 24        | 0
  fps_24         | "24"               | 24          | 1            | 24        | 0
  fps_25         | "25"               | 25          | 1            | 25        | 0
  fps_29_97      | "29.97"            | 30_000      | 1001         | 30        | 0
  fps_29_97_drop | "29.97 drop-frame" | 30_000      | 1001         | 30        | 2
}

pub fn Rate.is_drop_frame(self) -> Bool { @skipped > 0 }

// How many timecodes there are before they wrap.
pub fn Rate.day(self) -> Int { 144 * @ten_minutes() }

fn Rate.ten_minutes(self) -> Int { 600 * @base - 9 * @skipped }

pub type Pair = Int where 0 <= it <= 99

// This is kept as it reads, and not as a count of frames, so a wrong rate can't shift it unnoticed.
pub data Timecode { hours: Pair, minutes: Pair = 0, seconds: Pair = 0, frames: Pair = 0 }

pub type TimecodeProblem = unreadable | hours | minutes | seconds | frames | dropped

fn Timecode.problem_at(self, rate: Rate) -> TimecodeProblem? {
  if @hours >= 24 { return :hours }
  if @minutes >= 60 { return :minutes }
  if @seconds >= 60 { return :seconds }
  if @frames >= rate.base { return :frames }
  if @minutes % 10 != 0 and @seconds == 0 and @frames < rate.skipped { return :dropped }
  none
}

pub fn Timecode.exists_at(self, rate: Rate) -> Bool { @problem_at(rate) is none }

// How many frames come before this one, from midnight.
pub fn Timecode.count(self, rate: Rate) -> Int {
  minutes = Int(@hours) * 60 + @minutes
  (minutes * 60 + @seconds) * rate.base + @frames - rate.skipped * (minutes - minutes / 10)
}

// The timecode of the frame that comes this many after midnight.
pub fn Rate.timecode_of(self, count: Int) -> Timecode {
  claim result.exists_at(self) and result.count(self) == count.floor_mod(@day())

  today = count.floor_mod(@day())
  (tens, rest) = (today / @ten_minutes(), today % @ten_minutes())
  minute = max(0, rest - @skipped) / (60 * @base - @skipped)
  in_minute = rest - minute * (60 * @base - @skipped)
  Timecode {
    hours: tens / 6,
    minutes: tens % 6 * 10 + minute,
    seconds: in_minute / @base,
    frames: in_minute % @base,
  }
}

// With the claim above, the day's frames and the timecodes that exist pair off one to one.
pub proof fn counts_back(rate: Rate, timecode: Timecode) {
  require timecode.exists_at(rate)
  claim rate.timecode_of(timecode.count(rate)) == timecode
}

pub fn Timecode.plus(self, rate: Rate, frames: Int) -> Timecode {
  claim result.exists_at(rate)
  claim result.count(rate) == (@count(rate) + frames).floor_mod(rate.day())

  rate.timecode_of(@count(rate) + frames)
}

pub fn Timecode.to_the_second(self) -> Text {
  "{@hours.zero_pad(2)}:{@minutes.zero_pad(2)}:{@seconds.zero_pad(2)}"
}

pub fn Timecode.written(self, rate: Rate) -> Text {
  separator = if rate.is_drop_frame() { ";" } else { ":" }
  "{@to_the_second()}{separator}{@frames.zero_pad(2)}"
}

// Every part needs both of its digits, so that a missed key isn't taken for another time.
pub fn Rate.read(self, typed: Str) -> Timecode fails TimecodeProblem {
  claim if succeeds { result.exists_at(self) }

  [hours, minutes, seconds, frames] =
    pairs_in(typed.trim().replace(";", ":")) else fail TimecodeProblem.unreadable
  timecode = Timecode { hours, minutes, seconds, frames }
  if timecode.problem_at(self) is some(problem) { fail problem }
  timecode
}

// This is empty if any part isn't two digits.
fn pairs_in(text: [u8]) -> List<Pair> {
  parts = if text.has(':') { text.split(':').list() } else { text.chunks(2).list() }
  var pairs = List<Pair>()
  for part in parts {
    if part.size != 2 { return [] }
    pairs.push(part.parse_digits(10) else return [])
  }

  pairs
}
