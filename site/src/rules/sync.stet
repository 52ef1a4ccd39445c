// The camera's timecode at one moment, from which the page counts on by its own clock.
import ./frames { begins }
import ./smpte { Rate, Timecode }

// Two clocks drift apart, so yesterday's sync mustn't give today's shots their timecodes.
const lifetime = 12h

pub data Sync { timecode: Timecode, at: Moment }

// This frame, counted from the one that began at the sync, is under way at this time.
spec fn Sync.is_in_frame(self, rate: Rate, now: Moment, frame: Int) -> Bool {
  begins(rate, frame) * 25 <= (now.micros() - @at.micros()) * 3 < begins(rate, frame + 1) * 25
}

// The frame that's under way, unless the sync has ended.
pub fn Sync.timecode_at(self, rate: Rate, now: Moment) -> Timecode? {
  claim (result is not none) == (0 <= now.micros() - @at.micros() < 12 * 3600 * 1_000_000)
  claim if result is some(it) {
    it.exists_at(rate) and any frame: Int {
      @is_in_frame(rate, now, frame)
        and it.count(rate) == (@timecode.count(rate) + frame).floor_mod(rate.day())
    }
  }

  @timecode.plus(rate, try @frames_until(rate, now))
}

fn Sync.frames_until(self, rate: Rate, now: Moment) -> Int? {
  claim (result is not none) == (0 <= now.micros() - @at.micros() < 12 * 3600 * 1_000_000)
  claim if result is some(frame) { @is_in_frame(rate, now, frame) }

  if now < @at or now - @at >= lifetime { return none }
  (now - @at).micros() * rate.frames / (rate.seconds * 1_000_000)
}

// How long it is until the timecode's next second begins, or the sync ends. At a fractional rate,
// those aren't the clock's seconds.
pub fn Sync.until_next_second(self, rate: Rate, now: Moment) -> Duration? {
  frames = try @frames_until(rate, now)
  next = frames + rate.base - @timecode.plus(rate, frames).frames
  min(Duration.from_ms((next * rate.seconds * 1000).ceil_div(rate.frames)), lifetime) - (now - @at)
}
