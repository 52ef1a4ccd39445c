// A shot and the marks that were logged in it. Times are whole seconds from the shot's start.
import ./cast { Cast, SubjectId, Track }
import ./smpte { Timecode }

// A shot that's left rolling stops growing after a day.
pub const longest_shot = 86_400

pub type Second = Int where 0 <= it <= longest_shot

// A mark covers the seconds from `from` up to, but not including, `to`.
pub data Mark { track: Track, from: Second, to: Second, note: Text = "" } where from < to

pub fn Mark.covers(self, second: Int) -> Bool { @from <= second < @to }

// The same marks, with those of `extra` given to `kept`.
pub fn merged_marks(marks: [Mark], extra: SubjectId, kept: SubjectId) -> List<Mark> {
  marks.map(mark => Mark { ..mark, track: mark.track.merged(extra, kept) })
}

// Seconds in which the page wasn't on screen, so that anyone could have walked in.
pub data UnwatchedSpan { from: Second, to: Second } where from < to

// A span leaves `unwatched` once it's confirmed as rightly logged. `timecode` is the camera's, for
// the frame that begins at 0:00.
pub data Shot {
  key number: Int,
  title: Text = "",
  length: Second,
  marks: List<Mark> = [],
  unwatched: List<UnwatchedSpan> = [],
  clip: Text = "",
  timecode: Timecode? = none,
} where marks.all(mark => mark.to <= length) and unwatched.all(span => span.to <= length)

pub fn Shot.is_unwatched(self, second: Int) -> Bool {
  // The rules and their claims both lean on this, so a slip here would fool both.
  claim result == any span in @unwatched { span.from <= second and second < span.to }

  @unwatched.any(span => span.from <= second < span.to)
}

pub fn Shot.confirming(self, spans: [UnwatchedSpan]) -> Shot {
  claim result == Shot { ..self, unwatched: result.unwatched }
  claim every span: UnwatchedSpan {
    result.unwatched.has(span) == (@unwatched.has(span) and not spans.has(span))
  }

  Shot { ..self, unwatched: @unwatched.filter(span => not spans.has(span)) }
}

pub spec fn Shot.has_on(self, track: Track, second: Int) -> Bool {
  any mark in @marks { mark.track == track and mark.from <= second < mark.to }
}

// This is `was`, but that `kept` is in just the seconds of either, and `extra` in none.
pub spec fn Shot.is_merge_of(self, was: Shot, extra: SubjectId, kept: SubjectId) -> Bool {
  self == Shot { ..was, marks: @marks }
    and not @features(extra)
    and (every second: Int {
      @has_on(:seen(kept), second)
          == (was.has_on(:seen(kept), second) or was.has_on(:seen(extra), second))
        and @has_on(:heard(kept), second)
          == (was.has_on(:heard(kept), second) or was.has_on(:heard(extra), second))
    })
    and @marks.size == was.marks.size
    and every i, mark in was.marks {
      if mark.track.subject() == extra {
        @marks[i].track.subject() == kept and @marks[i].note == mark.note
      } else {
        @marks[i] == mark
      }
    }
}

pub fn Shot.merged(self, extra: SubjectId, kept: SubjectId) -> Shot {
  require extra != kept
  claim result.is_merge_of(self, extra, kept) and identical(result.unwatched, @unwatched)

  Shot { ..self, marks: merged_marks(@marks, extra, kept) }
}

pub fn Shot.tracks_at(self, second: Int) -> List<Track> {
  claim every track: Track { result.has(track) == @has_on(track, second) }

  @marks.filter(mark => mark.covers(second)).map(mark => mark.track)
}

// The first second after this one at which a mark or a span starts or ends, or else the shot's end.
pub fn Shot.next_change(self, after: Second) -> Second {
  require after < @length
  claim after < result <= @length
  claim every mark in @marks {
    not (after < mark.from < result) and not (after < mark.to < result)
  }

  claim every span in @unwatched {
    not (after < span.from < result) and not (after < span.to < result)
  }

  var next = @length
  for mark in @marks {
    if after < mark.from < next { next = mark.from }
    if after < mark.to < next { next = mark.to }
  }

  for span in @unwatched {
    if after < span.from < next { next = span.from }
    if after < span.to < next { next = span.to }
  }

  next
}

pub fn Shot.features(self, id: SubjectId) -> Bool { @marks.any(mark => mark.track.subject() == id) }

// Whom each mark is for.
pub fn Shot.subjects(self) -> List<SubjectId> {
  claim every id: SubjectId { result.has(id) == @features(id) }

  @marks.filter_map(mark => mark.track.subject())
}

pub fn Shot.features_only(self, cast: Cast) -> Bool {
  claim result == every id: SubjectId {
    if @features(id) { cast.has(id) }
  }

  @marks.all(mark => cast.has(mark.track.subject() else return true))
}

// How long a track is on. A second that's under two of its marks counts once.
pub fn Shot.seconds_on(self, track: Track) -> Int {
  claim result == range_list(0, @length).count(second => @has_on(track, second))

  var total = 0, counted_to = 0
  marks = @marks.filter(it => it.track == track).sorted_by(it => it.from)
  prove every second: Int {
    @has_on(track, second) == any mark in marks { mark.from <= second < mark.to }
  }

  for i, mark in marks {
    invariant 0 <= counted_to <= @length and every j in 0..i { marks[j].to <= counted_to }
    invariant total == range_list(0, counted_to).count(second => @has_on(track, second))

    // What's new is a gap with no mark, and then the rest of this one.
    spec start = max(mark.from, counted_to)
    spec end = max(mark.to, counted_to)
    proof range_list_join(0, start, end)
    prove range_list(counted_to, start).count(second => @has_on(track, second)) == 0
    total += max(0, mark.to - max(mark.from, counted_to))
    counted_to = max(counted_to, mark.to)
  }

  proof range_list_join(0, counted_to, @length)
  total
}

// The shot up to an earlier end, for when the cut was logged late. A shot is never made longer,
// since seconds that nobody watched would count as cleared.
pub fn Shot.ending_at(self, end: Second) -> Shot {
  claim result.number == @number and result.length == min(end, @length)
  claim result.clip == @clip and result.timecode == @timecode
  claim every mark in @marks {
    if mark.from < end { result.marks.has(Mark { ..mark, to: min(mark.to, end) }) }
  }

  // Every second that remains has just what it had.
  claim result.title == @title and every track: Track {
    every second in 0..result.length { result.has_on(track, second) == @has_on(track, second) }
  }

  claim every second in 0..result.length { result.is_unwatched(second) == @is_unwatched(second) }

  var marks = List<Mark>()
  for mark in @marks {
    invariant every kept in marks {
      any was in @marks {
        kept.track == was.track and kept.from == was.from and kept.to <= was.to
      }
    }

    if mark.from < end { marks.push(Mark { ..mark, to: min(mark.to, end) }) }
  }

  unwatched =
    @unwatched.filter(it => it.from < end).map(it => UnwatchedSpan { ..it, to: min(it.to, end) })
  Shot { ..self, length: min(end, @length), marks, unwatched }
}
