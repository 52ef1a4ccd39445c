// When a tab of the page was on screen. The page has to keep saying that it is, so time counts as
// unwatched whatever stopped it from saying so, and even if this record is lost.
import json { Json }
import ./shot { Second, UnwatchedSpan }

// A shot can go unwatched for this long, and still be decided by its log.
pub const longest_gap = 10s

data Absence { from: Moment, to: Moment }

pub type Presence { last_seen: Moment = Moment.epoch(), absences: List<Absence> = [] }
  claim every absence in @absences { absence.to <= @last_seen }

pub Presence is Json

pub fn Presence.new() -> Presence { Presence {} }

// For footage that's made up, such as the sample's.
pub fn Presence.unbroken_until(end: Moment) -> Presence { Presence { last_seen: end } }

// These times are over ten seconds apart, and no tab was on screen between them.
pub spec fn Presence.was_away(self, went: Moment, came: Moment) -> Bool {
  came.micros() - went.micros() > 10_000_000
    and (@last_seen <= went or any it in @absences { it.from <= went and came <= it.to })
}

// A tab is on screen at this time.
pub fn Presence.note(edit self, now: Moment) {
  // Coming back, however often, never makes up for the time away.
  claim every went: Moment {
    every came: Moment {
      if (old self).was_away(went, came) and not (went < now < came) { @was_away(went, came) }
    }
  }

  claim every went: Moment {
    every came: Moment {
      if @was_away(went, came) {
        (old self).was_away(went, came) and (now < old @last_seen or not (went < now < came))
      }
    }
  }

  if now - @last_seen > longest_gap { @absences.push(Absence { from: @last_seen, to: now }) }
  @last_seen = max(@last_seen, now)
}

// A tab that's on screen is noted each second. If this one wasn't, the device slept before it could
// tell the tab that it was hidden.
pub fn Presence.note_leaving(edit self, now: Moment) {
  if now - @last_seen <= 1s { @note(now) }
}

// Call this only between shots. If nothing was noted in the ten seconds before now, Undo can't set
// any shot rolling again, so all the time until now can be one absence.
pub fn Presence.forget_before(edit self, now: Moment) {
  claim every went: Moment {
    every came: Moment {
      if went >= Moment.epoch() and (old self).was_away(went, came) { @was_away(went, came) }
    }
  }

  if @absences.last()?.to == now {
    @absences = [Absence { from: Moment.epoch(), to: @last_seen }]
  }
}

pub spec fn second_at(started: Moment, time: Moment) -> Int {
  (time.micros() - started.micros()).floor_div(1_000_000)
}

// While a shot rolled, the page was away for over ten seconds, and for some part of this second.
pub spec fn Presence.missed(self, started: Moment, now: Moment, second: Int) -> Bool {
  any went: Moment {
    any came: Moment {
      started <= went
        and came <= now
        and @was_away(went, came)
        and second_at(started, went) <= second <= second_at(started, came)
    }
  }
}

// The unwatched spans of a shot that has this length by now.
pub fn Presence.spans(self, started: Moment, now: Moment, length: Second) -> List<UnwatchedSpan> {
  claim every span in result { span.to <= length }
  claim every second in 0..length {
    @missed(started, now, second) == any span in result { span.from <= second < span.to }
  }

  var spans = @absences.filter_map(it => it.span_in(started, now, length))
  if Absence { from: @last_seen, to: now }.span_in(started, now, length) is some(span) {
    spans.push(span)
  }

  spans
}

fn Absence.span_in(self, started: Moment, now: Moment, length: Second) -> UnwatchedSpan? {
  spec went = max(@from, started)
  spec came = min(@to, now)
  claim (result is not none)
    == (came.micros() - went.micros() > 10_000_000 and second_at(started, went) < length)
  claim if result is some(span) {
    span.from == second_at(started, went) and span.to == min(second_at(started, came) + 1, length)
  }

  (from, to) = (max(@from, started), min(@to, now))
  if to - from <= longest_gap { return none }
  (first, last) = ((from - started).ms() / 1000, (to - started).ms() / 1000)
  if first >= length { return none }
  UnwatchedSpan { from: first, to: min(last + 1, length) }
}
