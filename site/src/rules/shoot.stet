// All that's known about one day's filming, and every edit that can be made to it. Its two parts,
// in shoot/, make a whole shoot from a backup or from an older save.
import json { Json }
import ./cast { Cast, Permission, Subject, SubjectId, Track }
import ./clearance { is_usable }
import ./merging { merged_cast, merged_subject }
import ./names { distinct_name }
import ./presence { Presence }
import ./recording { Recording }
import ./refusals { is_same_subject, parted_identities, respects, still_refuses, with_refusals }
import ./shot { Mark, Second, Shot, UnwatchedSpan }
import ./smpte { Rate, Timecode }
import ./sync { Sync }

part shoot/backups, shoot/older_saves

pub type Shoot {
  pub title: Text = "",
  pub is_sample: Bool = false,
  pub readonly cast: Cast = Cast(),
  pub readonly shots: List<Shot> = [],
  pub readonly recording: Recording = Recording(),
  pub readonly rate: Rate = :fps_25,
  pub readonly sync: Sync? = none,
  next_id: SubjectId = 1,
}
  // An id or a shot's number is never used twice.
  claim every id, _ in @cast { id < @next_id }
  claim every shot in @shots { shot.number < @recording.number }
  claim every i in 1..@shots.size { @shots[i - 1].number < @shots[i].number }

  // A save or a backup is tested for these as it's read.
  claim every shot in @shots {
    if shot.timecode is some(it) { it.exists_at(@rate) }
  }

  claim if @recording.timecode is some(it) { it.exists_at(@rate) }
  claim if @sync is some(it) { it.timecode.exists_at(@rate) }

  // These bind every method, even one that's added later. Those that are let off say in their own
  // claims just what they change.
  claim every method except [set_permission, merge] {
    every id, was in old @cast {
      if @cast.get(id) is some(it) { it.kind == was.kind and it.permission == was.permission }
    }
  }

  claim every method except [set_withheld, merge] {
    every id, was in old @cast {
      if @cast.get(id) is some(it) { it.withheld_shots == was.withheld_shots }
    }
  }

  claim every method except [add_subject] {
    every id, _ in @cast { (old @cast).has(id) }
  }

  claim every method except [remove_subject, merge] {
    every id, _ in old @cast { @cast.has(id) }
  }

  claim every method except [
    cut,
    confirm,
    name_shot,
    locate_shot,
    set_rate,
    shorten_shot,
    delete_shot,
    add_mark,
    remove_mark,
    replace_mark,
    merge,
  ] { identical(@shots, old @shots) }

  claim every method except [roll, toggle, note_star, cut, confirm, set_rate, merge] {
    identical(@recording, old @recording)
  }

  // The harm: a finished shot grows, and the seconds that nobody watched count as cleared.
  claim every method {
    every shot in @shots {
      if shot.number < old @recording.number {
        any was in old @shots { was.number == shot.number and was.length >= shot.length }
      }
    }
  }

  // The harm: an unwatched second stops being one, though she hasn't confirmed it.
  claim every method except [confirm, shorten_shot] {
    every shot in @shots {
      if shot.number < old @recording.number {
        any was in old @shots {
          was.number == shot.number and identical(was.unwatched, shot.unwatched)
        }
      }
    }
  }

  claim every method except [confirm] {
    @recording.confirmed.is_empty() or identical(@recording.confirmed, old @recording.confirmed)
  }

  // The harm: a shot comes to point at other footage, though she hasn't said so.
  claim every method except [set_rate] { @rate == old @rate }
  claim every method except [locate_shot, set_rate] {
    every shot in @shots {
      if shot.number < old @recording.number {
        any was in old @shots {
          was.number == shot.number and was.clip == shot.clip and was.timecode == shot.timecode
        }
      }
    }
  }

  claim every method except [roll, cut, set_rate] { @recording.timecode == old @recording.timecode }
  claim every method except [start_sync, stop_sync, set_rate] { @sync == old @sync }

  // The harm: an edit leaves a shoot whose backup would be refused.
  claim every method {
    if can_be_backed_up(old @cast, old @shots, old @recording) {
      can_be_backed_up(@cast, @shots, @recording)
    }
  }

pub Shoot is Json

pub fn Shoot.new(title: Str = "") -> Shoot {
  claim result.can_be_backed_up()

  Shoot { title }
}

pub fn Shoot.add_subject(edit self, take subject: Subject) -> ignorable SubjectId {
  claim not (old @cast).has(result) and @cast.get(result) == subject
  claim every id, other in old @cast { @cast.get(id) == other }

  id = @next_id
  @next_id += 1
  @cast[id] = subject
  id
}

pub fn Shoot.describe(edit self, id: SubjectId, name: Str, description: Str) {
  claim every other, was in old @cast {
    @cast.get(other) == if other == id { Subject { ..was, name, description } } else { was }
  }

  if edit @cast.get(id) is some(subject) {
    subject.name = name
    subject.description = description
  }
}

pub fn Shoot.set_permission(edit self, id: SubjectId, permission: Permission) {
  claim if (old @cast).get(id) is some(subject) {
    @cast.get(id)
      == if subject.kind.can_have(permission) { Subject { ..subject, permission } } else { subject }
  }

  claim every other, subject in old @cast { other == id or @cast.get(other) == subject }
  claim identical(self, Shoot { ..old self, cast: @cast })

  // After a withdrawal, no second in which they're seen or heard is usable, in any shot.
  claim if permission == :withdrawn {
    every shot in @shots {
      every mark in shot.marks {
        every second in mark.from..mark.to {
          mark.track.subject() != id or not is_usable(@cast, shot, second)
        }
      }
    }
  }

  if edit @cast.get(id) is some(subject) and subject.kind.can_have(permission) {
    subject.permission = permission
  }
}

pub fn Shoot.set_withheld(edit self, id: SubjectId, shot_number: Int, is_withheld: Bool) {
  // Only this one person's choice about this one shot changes.
  claim every other, subject in @cast {
    every number: Int {
      subject.withheld_shots.has(number)
        == if other == id and number == shot_number {
          is_withheld
        } else {
          (old @cast)[other].withheld_shots.has(number)
        }
    }
  }

  edit subject = @cast.get(id) else return
  subject.withheld_shots.retain(number => number != shot_number)
  if is_withheld { subject.withheld_shots.push(shot_number) }
}

// They're in a finished shot or the one that's rolling, or are tapped in for the next.
spec fn shows(shots: [Shot], recording: Recording, id: SubjectId) -> Bool {
  (any shot in shots {
    any mark in shot.marks { mark.track == :seen(id) or mark.track == :heard(id) }
  })
    or any second in 0..recording.length {
      recording.has_logged(:seen(id), second) or recording.has_logged(:heard(id), second)
    }
}

pub fn Shoot.features(self, id: SubjectId) -> Bool {
  claim result == shows(@shots, @recording, id)

  @shots.any(shot => shot.features(id)) or @recording.shot().features(id)
}

// Whoever is in the footage has to stay, since their permission decides whether it can be used.
pub fn Shoot.remove_subject(edit self, id: SubjectId) {
  claim identical(self, Shoot { ..old self, cast: @cast })
  claim every other, subject in old @cast {
    if other == id and not shows(old @shots, old @recording, id) {
      not @cast.has(id)
    } else {
      @cast.get(other) == subject
    }
  }

  if not @features(id) { @cast.retain((other, _) => other != id) }
}

pub fn Shoot.can_merge(self, extra: SubjectId, kept: SubjectId) -> Bool {
  extra != kept and @cast.get(extra) is some(it) and @cast.get(kept)?.kind == it.kind
}

// For someone who was added twice. `extra` leaves the cast, and `kept` takes their place in the
// log.
pub fn Shoot.merge(edit self, extra: SubjectId, kept: SubjectId) {
  spec was = old self
  spec is_merged = extra != kept
    and was.cast.has(extra)
    and was.cast.has(kept)
    and was.cast[extra].kind == was.cast[kept].kind
  claim is_merged or identical(self, was)
  claim if is_merged {
    @cast.keys() == was.cast.keys().filter(id => id != extra)
      and @cast[kept] == merged_subject(was.cast[kept], was.cast[extra])
  }

  claim every id, other in was.cast { id == extra or id == kept or @cast.get(id) == other }
  claim @shots.size == was.shots.size
  claim if is_merged {
    @recording.is_merge_of(was.recording, extra, kept)
      and every i, shot in was.shots { @shots[i].is_merge_of(shot, extra, kept) }
  }

  if not @can_merge(extra, kept) { return }
  @cast = merged_cast(@cast, extra, kept)
  @shots = @shots.map(shot => shot.merged(extra, kept))
  @recording.merge(extra, kept)
}

// Anyone in the cast can be heard, but only a person can be seen.
spec fn is_loggable(cast: Cast, track: Track) -> Bool {
  id = track.subject() else return true
  cast.get(id) is some(subject) and not (subject.kind == :music and track is :seen(_))
}

fn Shoot.can_log(self, track: Track) -> Bool {
  match track {
    :seen(id) => @cast.get(id)?.kind == :person
    :heard(id) => @cast.has(id)
    :star => true
  }
}

// The camera shows this timecode now.
pub fn Shoot.start_sync(edit self, timecode: Timecode, now: Moment) {
  require timecode.exists_at(@rate)
  claim identical(self, Shoot { ..old self, sync: Sync { timecode, at: now } })

  @sync = Sync { timecode, at: now }
}

pub fn Shoot.stop_sync(edit self) {
  claim identical(self, Shoot { ..old self, sync: none })

  @sync = none
}

// The camera's frame that's under way, if there's a sync.
pub fn Shoot.timecode_at(self, now: Moment) -> Timecode? { (try @sync).timecode_at(@rate, now) }

pub fn Shoot.roll(edit self, now: Moment) {
  claim @recording.started == ((old @recording.started) else now)
  claim @recording.has_same_log(old @recording)
  claim @recording.timecode
    == if old @recording.is_rolling() {
      old @recording.timecode
    } else {
      (old self).timecode_at(now)
    }

  timecode = @timecode_at(now)
  @recording.roll(now, timecode)
}

pub fn Shoot.toggle(edit self, track: Track, now: Moment) {
  spec was = old @recording
  spec is_accepted = is_loggable(old @cast, track) and (track != :star or was.is_rolling())
  claim is_accepted or identical(self, old self)
  claim @recording.number == was.number and @recording.started == was.started
  claim if is_accepted { @recording.length == was.length_at(now) }
  claim every other: Track {
    @recording.is_on(other) == (was.is_on(other) != (is_accepted and other == track))
  }

  // The log gains the second of the tap, with three more before a new star, and loses nothing.
  spec lead_in = if track == :star and not was.is_on(track) { 3 } else { 0 }
  claim if is_accepted and was.is_rolling() {
    every other: Track {
      every second in 0..@recording.length {
        @recording.has_logged(other, second)
          == (was.will_have_logged(other, second)
            or (other == track and second >= @recording.length - 1 - lead_in))
      }
    }
  }

  if not @can_log(track) or (track == :star and not @recording.is_rolling()) { return }
  @recording.advance(now)
  @recording.toggle(track)
}

pub fn Shoot.note_star(edit self, note: Str) {
  claim @recording.has_same_log(old @recording) and @recording.started == old @recording.started

  @recording.note_star(note)
}

pub fn Shoot.cut(edit self, now: Moment, presence: Presence) {
  claim not @recording.is_rolling()
  claim @shots.size == old @shots.size + if old @recording.is_rolling() { 1 } else { 0 }
  claim identical(@shots[..old @shots.size], old @shots[..])

  claim old @recording.is_rolling() or identical(self, old self)
  claim if old @recording.is_rolling() { (old @recording).comes_to(@shots[@shots.size - 1], now) }
  claim if old @recording.is_rolling() {
    (old @recording).has_unwatched(@shots[@shots.size - 1], now, presence)
  }

  // Whoever is tapped in is in the next shot from its first second.
  claim if old @recording.is_rolling() {
    @recording.number == old @recording.number + 1
      and @recording.length == 1
      and every track: Track {
        @recording.is_on(track) == ((old @recording).is_on(track) and track != :star)
          and @recording.has_logged(track, 0) == @recording.is_on(track)
      }
  }

  // The new shot is no shorter than it was shown to be at any earlier time.
  claim every earlier: Moment {
    if old @recording.is_rolling() and earlier <= now {
      @shots[@shots.size - 1].length >= (old @recording).length_at(earlier)
    }
  }

  // Nothing that was logged is missing from the new shot.
  claim every track: Track {
    every second in 0..old @recording.length {
      if old @recording.is_rolling() and (old @recording).has_logged(track, second) {
        any mark in @shots[@shots.size - 1].marks {
          mark.track == track and mark.from <= second < mark.to
        }
      }
    }
  }

  if not @recording.is_rolling() { return }
  shot = @recording.shot_at(now, presence)

  // The new shot and the next have nobody who wasn't in the one that was rolling.
  prove every mark in shot.marks {
    shot.has_on(mark.track, mark.from)
      and @recording.has_logged(mark.track, min(mark.from, @recording.length - 1))
  }

  prove every track: Track {
    if @recording.is_on(track) { @recording.has_logged(track, @recording.length - 1) }
  }

  @shots.push(shot)
  @recording = @recording.next()
}

pub fn Shoot.after_cut(self, now: Moment, presence: Presence) -> Shoot {
  claim identical(result.cast, @cast) and result.title == @title
  claim result.rate == @rate and result.sync == @sync
  claim not result.recording.is_rolling()
  claim result.can_be_backed_up() == @can_be_backed_up()
  claim if @recording.is_rolling() {
    result.shots.size == @shots.size + 1
      and identical(result.shots[..@shots.size], @shots[..])
      and @recording.comes_to(result.shots[@shots.size], now)
      and @recording.has_unwatched(result.shots[@shots.size], now, presence)
  } else {
    identical(result, self)
  }

  var shoot = copy self
  shoot.cut(now, presence)
  shoot
}

// The shot that's rolling, as far as it has got.
pub fn Shoot.rolling_shot(self, now: Moment, presence: Presence) -> Shot? {
  claim (result is not none) == @recording.is_rolling()
  claim if result is some(shot) {
    @recording.comes_to(shot, now) and @recording.has_unwatched(shot, now, presence)
  }

  if not @recording.is_rolling() { return none }
  @recording.shot_at(now, presence)
}

fn Shoot.position_of(self, number: Int) -> Int? {
  claim if result is some(at) { 0 <= at < @shots.size }
  claim every i, shot in @shots { (shot.number == number) == (result == i) }

  @shots.find_where(shot => shot.number == number)
}

// Leaves one span of a shot, which may be the rolling one, to the log and the permissions.
pub fn Shoot.confirm(edit self, number: Int, span: UnwatchedSpan) {
  spec is_rolling = old @recording.is_rolling() and old @recording.number == number
  claim @recording.has_same_log(old @recording) and @recording.started == old @recording.started
  claim if is_rolling {
    @recording.confirmed == old @recording.confirmed + [span]
  } else {
    identical(@recording, old @recording)
  }

  claim @shots.size == old @shots.size
  claim every i, was in old @shots {
    @shots[i] == if was.number == number { was.confirming([span]) } else { was }
  }

  if @recording.is_rolling() and @recording.number == number { @recording.confirm(span) }
  at = @position_of(number) else return
  @shots[at] = @shots[at].confirming([span])
}

pub fn Shoot.name_shot(edit self, number: Int, title: Str) {
  claim @shots.size == old @shots.size
  claim every i, was in old @shots {
    @shots[i] == if was.number == number { Shot { ..was, title } } else { was }
  }

  at = @position_of(number) else return
  @shots[at].title = title
}

// Says where a shot is in the camera's footage.
pub fn Shoot.locate_shot(edit self, number: Int, clip: Str, timecode: Timecode?) {
  require if timecode is some(it) { it.exists_at(@rate) } else { true }
  claim @shots.size == old @shots.size
  claim every i, was in old @shots {
    @shots[i] == if was.number == number { Shot { ..was, clip, timecode } } else { was }
  }

  at = @position_of(number) else return
  @shots[at].clip = clip
  @shots[at].timecode = timecode
}

// A timecode names another frame at another rate, or none at all, so they're all removed.
pub fn Shoot.set_rate(edit self, rate: Rate) {
  claim @rate == rate and @shots.size == old @shots.size
  claim if rate == old @rate {
    identical(self, old self)
  } else {
    @sync is none
      and @recording.timecode is none
      and every i, was in old @shots { @shots[i] == Shot { ..was, timecode: none } }
  }

  claim @recording.has_same_log(old @recording) and @recording.started == old @recording.started

  if rate == @rate { return }
  @shots = @shots.map(shot => Shot { ..shot, timecode: none })
  @recording.remove_timecode()
  @sync = none
  @rate = rate
}

pub fn Shoot.shorten_shot(edit self, number: Int, end: Second) {
  claim @shots.size == old @shots.size
  claim every i, was in old @shots {
    @shots[i] == if was.number == number { was.ending_at(end) } else { was }
  }

  at = @position_of(number) else return
  @shots[at] = @shots[at].ending_at(end)
}

pub fn Shoot.delete_shot(edit self, number: Int) {
  claim every shot: Shot {
    @shots.has(shot) == ((old @shots).has(shot) and shot.number != number)
  }

  at = @position_of(number) else return
  _ = @shots.remove(at)
}

// The two lists are alike in everything but the marks of the shot with this number.
spec fn differ_only_in_marks(before: [Shot], after: [Shot], number: Int) -> Bool {
  after.size == before.size and every i, was in before {
    after[i].number == was.number
      and after[i].title == was.title
      and after[i].length == was.length
      and after[i].clip == was.clip
      and after[i].timecode == was.timecode
      and identical(after[i].unwatched, was.unwatched)
      and (was.number == number or after[i].marks == was.marks)
  }
}

// `after` has all the marks of `before`, less one copy of this one if it was there.
spec fn lacks_only(before: [Mark], after: [Mark], mark: Mark) -> Bool {
  if before.has(mark) { is_permutation(after + [mark], before) } else { after == before }
}

// Returns false if the shot has gone, or the mark doesn't belong in it.
pub fn Shoot.add_mark(edit self, number: Int, take mark: Mark) -> Bool {
  claim result
    == (is_loggable(@cast, mark.track)
      and any shot in old @shots { shot.number == number and mark.to <= shot.length })
  claim differ_only_in_marks(old @shots, @shots, number)
  claim every i, was in old @shots {
    @shots[i].marks == if result and was.number == number { was.marks + [mark] } else { was.marks }
  }

  at = @position_of(number) else return false
  if mark.to > @shots[at].length or not @can_log(mark.track) { return false }
  @shots[at].marks.push(mark)
  true
}

// Marks are found by value, so that this can't take the wrong one if the list has changed.
pub fn Shoot.remove_mark(edit self, number: Int, mark: Mark) {
  claim differ_only_in_marks(old @shots, @shots, number)
  claim every i, was in old @shots {
    if was.number == number { lacks_only(was.marks, @shots[i].marks, mark) }
  }

  at = @position_of(number) else return
  if @shots[at].marks.find(mark) is some(index) { _ = @shots[at].marks.remove(index) }
}

// Returns false, and keeps the old mark, if the new one doesn't belong in the shot.
pub fn Shoot.replace_mark(edit self, number: Int, wrong: Mark, take right: Mark) -> Bool {
  claim result
    == (is_loggable(@cast, right.track)
      and any shot in old @shots { shot.number == number and right.to <= shot.length })
  claim differ_only_in_marks(old @shots, @shots, number)
  claim every i, was in old @shots {
    if result and was.number == number {
      lacks_only(was.marks + [right], @shots[i].marks, wrong)
    } else {
      @shots[i].marks == was.marks
    }
  }

  is_added = @add_mark(number, right)
  if is_added { @remove_mark(number, wrong) }
  is_added
}
