// The shot that's being filmed, or is about to be. A part of a second counts as the whole of it,
// so that nobody is logged for less time than they were there.
import json { Json }
import ./cast { SubjectId, Track }
import ./presence { Presence }
import ./shot { Mark, Second, Shot, UnwatchedSpan, longest_shot, merged_marks }
import ./smpte { Timecode }

// A moment is only noticed once it has begun, so a star reaches back this many seconds.
pub const star_lead_in = 3

// `length` includes the second that's under way. `open` has the second at which each track that's
// still on began. Before the camera rolls, that's whoever will be there from the start.
pub type Recording {
  pub readonly number: Int = 1,
  pub readonly started: Moment? = none,
  pub readonly length: Second = 1,
  closed: List<Mark> = [],
  open: Map<Track, Second> = Map(),
  open_star_note: Text = "",
  pub readonly confirmed: List<UnwatchedSpan> = [],
  pub readonly timecode: Timecode? = none,
}
  claim @length >= 1
  claim every mark in @closed { mark.to <= @length }
  claim every _, since in @open { since < @length }

pub Recording is Json

pub fn Recording.new() -> Recording { Recording {} }

pub fn Recording.is_rolling(self) -> Bool { @started is not none }

// It hasn't rolled, but is already past its first second, so it would begin with time that nobody
// watched. Only a damaged save has that.
pub fn Recording.has_head_start(self) -> Bool {
  // The rules and their claims both lean on this, so a slip here would fool both.
  claim result == (@started is none and @length != 1)

  not @is_rolling() and @length > 1
}

pub fn Recording.is_on(self, track: Track) -> Bool { @open.has(track) }

pub fn Recording.tracks(self) -> List<Track> { @open.keys() }

pub spec fn Recording.has_logged(self, track: Track, second: Int) -> Bool {
  (any mark in @closed { mark.track == track and mark.from <= second < mark.to })
    or (@open.get(track) is some(since) and since <= second < @length)
}

// Whatever is on stays on through the seconds that are still to come.
pub spec fn Recording.will_have_logged(self, track: Track, second: Int) -> Bool {
  if second < @length { @has_logged(track, second) } else { @open.has(track) }
}

// The two differ in nothing but their notes, and whether they're rolling.
pub spec fn Recording.has_same_log(self, other: Recording) -> Bool {
  @number == other.number and @length == other.length and every track: Track {
    @is_on(track) == other.is_on(track) and every second in 0..@length {
      @has_logged(track, second) == other.has_logged(track, second)
    }
  }
}

pub fn Recording.roll(edit self, now: Moment, timecode: Timecode?) {
  claim identical(
    self,
    if old @is_rolling() { old self } else { Recording { ..old self, started: now, timecode } },
  )

  if @is_rolling() { return }
  @started = now
  @timecode = timecode
}

pub fn Recording.remove_timecode(edit self) {
  claim identical(self, Recording { ..old self, timecode: none })

  @timecode = none
}

// How long the shot is at this time, counting the second that's under way.
pub spec fn Recording.length_at(self, now: Moment) -> Int {
  started = @started else return @length
  max(@length, min((now.micros() - started.micros()).floor_div(1_000_000) + 1, 86_400))
}

// The shot runs up to this time, and has all that was logged and nothing else.
pub spec fn Recording.comes_to(self, shot: Shot, now: Moment) -> Bool {
  shot.number == @number
    and shot.timecode == @timecode
    and shot.length == @length_at(now)
    and every track: Track {
      every second in 0..shot.length {
        shot.has_on(track, second) == @will_have_logged(track, second)
      }
    }
}

// The shot's unwatched seconds are those that the page missed, but for some that were confirmed.
pub spec fn Recording.has_unwatched(self, shot: Shot, now: Moment, presence: Presence) -> Bool {
  every second in 0..shot.length {
    if @started is some(started) and presence.missed(started, now, second) {
      shot.is_unwatched(second) or any span in @confirmed { span.from <= second < span.to }
    } else {
      not shot.is_unwatched(second)
    }
  }
}

// Catches up with the time. An earlier time than the last one changes nothing.
pub fn Recording.advance(edit self, now: Moment) {
  claim @length >= old @length and @length == (old self).length_at(now)
  claim identical(self, Recording { ..old self, length: @length })

  started = @started else return
  second = (now - started).ms() / 1000
  @length = (second + 1).clamp(@length, longest_shot)
}

// Turns a track on or off, in the second that's under way.
pub fn Recording.toggle(edit self, track: Track) {
  claim every other: Track {
    @is_on(other) == ((old self).is_on(other) != (other == track))
  }

  // While the camera rolls, a tap is always logged, and never erases what was logged before it.
  claim if @is_rolling() { @has_logged(track, @length - 1) }
  claim every other: Track {
    every second in 0..@length {
      if @is_rolling() and (old self).has_logged(other, second) { @has_logged(other, second) }
    }
  }

  if @open.swap_remove(track) is some(since) {
    if @is_rolling() { @closed.push(@mark_since(track, since)) }
    if track == :star { @open_star_note = "" }
  } else {
    lead_in = if track == :star { star_lead_in } else { 0 }
    @open[track] = max(0, @length - 1 - lead_in)
  }
}

fn Recording.mark_since(self, track: Track, since: Second) -> Mark {
  Mark { track, from: since, to: @length, note: if track == :star { @open_star_note } else { "" } }
}

// Describes the latest star, whether or not it has ended.
pub fn Recording.note_star(edit self, note: Str) {
  claim @has_same_log(old self) and @started == old @started

  if @is_on(:star) {
    @open_star_note = note
  } else if @closed.find_last_where(mark => mark.track == :star) is some(at) {
    @closed[at].note = note
  }
}

pub fn Recording.confirm(edit self, span: UnwatchedSpan) {
  claim identical(self, Recording { ..old self, confirmed: @confirmed })
  claim @confirmed == old @confirmed + [span]

  @confirmed.push(span)
}

// This is `was`, but that `kept` has the seconds and the taps of either, and `extra` has none.
pub spec fn Recording.is_merge_of(self, was: Recording, extra: SubjectId, kept: SubjectId) -> Bool {
  identical(self, Recording { ..was, closed: @closed, open: @open })
    and @has_both(was, :seen(extra), :seen(kept))
    and @has_both(was, :heard(extra), :heard(kept))
    and every track: Track {
      track.subject() == extra
        or track.subject() == kept
        or (@is_on(track) == was.is_on(track)
          and every second: Int { @has_logged(track, second) == was.has_logged(track, second) })
    }
}

spec fn Recording.has_both(self, was: Recording, extra: Track, kept: Track) -> Bool {
  @is_on(kept) == (was.is_on(kept) or was.is_on(extra))
    and not @is_on(extra)
    and every second: Int {
      @has_logged(kept, second) == (was.has_logged(kept, second) or was.has_logged(extra, second))
        and not @has_logged(extra, second)
    }
}

// Gives `kept` all that `extra` has been logged or tapped in for.
pub fn Recording.merge(edit self, extra: SubjectId, kept: SubjectId) {
  require extra != kept
  claim @is_merge_of(old self, extra, kept)

  @closed = merged_marks(@closed, extra, kept)
  @hand_over(:seen(extra), :seen(kept))
  @hand_over(:heard(extra), :heard(kept))
}

// If both tracks are on, the one that stays has been on since the earlier tap.
fn Recording.hand_over(edit self, from: Track, to: Track) {
  since = @open.swap_remove(from) else return
  @open[to] = min(since, @open.get(to) else since)
}

// What's been logged so far.
pub fn Recording.shot(self) -> Shot {
  claim result.number == @number and result.length == @length and result.timecode == @timecode
  claim every track: Track {
    every second in 0..@length { @has_logged(track, second) == result.has_on(track, second) }
  }

  still_on = @open.map((track, since) => @mark_since(track, since))
  Shot { number: @number, length: @length, marks: @closed + still_on, timecode: @timecode }
}

// The shot as it would be if it were cut now.
pub fn Recording.shot_at(self, now: Moment, presence: Presence) -> Shot {
  claim @comes_to(result, now) and @has_unwatched(result, now, presence)

  started = @started else return @shot()
  var recording = copy self
  recording.advance(now)
  Shot { ..recording.shot(), unwatched: presence.spans(started, now, recording.length) }.confirming(
    @confirmed
  )
}

// The same shot on standby, with only whoever is tapped in.
pub fn Recording.restarted(self) -> Recording {
  claim result.number == @number and result.length == 1 and result.timecode is none

  Recording {
    number: @number,
    open: Map.of(@tracks(), track => (track, Second(0))),
    confirmed: [],
    timecode: none,
  }
}

// People stay where they are between shots, so they carry over to the next one. A star doesn't.
pub fn Recording.next(self) -> Recording {
  claim result.number == @number + 1 and not result.is_rolling()
  claim every track: Track { result.is_on(track) == (@is_on(track) and track != :star) }
  claim result.length == 1 and result.confirmed.is_empty() and result.timecode is none
  claim every track: Track { result.has_logged(track, 0) == result.is_on(track) }

  staying = @tracks().filter(track => track != :star)
  Recording {
    number: @number + 1,
    open: Map.of(staying, track => (track, Second(0))),
    confirmed: [],
    timecode: none,
  }
}
