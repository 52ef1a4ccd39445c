import ./clearance { stretches_of }
import ./examples { DrawnTrack, Short, ada, ben, mark, radio, start, track_for, watched }

// Ada is in both shots, Ben only speaks in the second, and the radio is never on.
fn two_shots() -> Shoot {
  var shoot = Shoot()
  shoot.add_subject(Subject { name: "Ada", permission: :full })
  shoot.add_subject(Subject { name: "Ben", permission: :full })
  shoot.add_subject(Subject { name: "Radio", kind: :music })
  shoot.roll(start)
  shoot.toggle(:seen(ada), start + 4s)
  shoot.toggle(:star, start + 8s)
  shoot.cut(start + 9.5s, watched)
  shoot.roll(start + 60s)
  shoot.toggle(:seen(ada), start + 62s)
  shoot.toggle(:heard(ben), start + 65s)
  shoot.cut(start + 67.5s, watched)
  shoot
}

fn blocked(shoot: Shoot) -> List<List<(Int, Int)>> {
  shoot.shots.map(shot => {
    stretches_of(shoot.cast, shot)
      .filter(it => not it.is_cleared())
      .map(it => (Int(it.from), Int(it.to)))
  })
}

test "whoever is there at a cut is there when the next shot starts, but a star ends" {
  expect two_shots().shots == [
    Shot { number: 1, length: 10, marks: [mark(:seen(ada), 4, 10), mark(:star, 5, 10)] },
    Shot { number: 2, length: 8, marks: [mark(:seen(ada), 0, 3), mark(:heard(ben), 5, 8)] },
  ]
}

test "a withdrawal blocks every shot that they're in, and signing again clears them" {
  var shoot = two_shots()
  shoot.set_permission(ada, :withdrawn)
  expect blocked(shoot) == [[(4, 10)], [(0, 3)]]
  shoot.set_permission(ada, :full)
  expect shoot == two_shots()
}

test "only someone who was never logged can be removed" {
  var shoot = two_shots()
  for id in [ada, ben, radio] { shoot.remove_subject(id) }
  expect shoot.cast.keys() == [ada, ben]
  expect shoot.add_subject(Subject { name: "Cy" }) == 4
}

test "someone who's only in the rolling shot, or is tapped in for the next, can't be removed" {
  var shoot = two_shots()
  is_rolling = each(false, true)
  if is_rolling { shoot.roll(start + 100s) }
  shoot.toggle(:heard(radio), start + 101s)
  if is_rolling { shoot.toggle(:heard(radio), start + 102s) }
  shoot.remove_subject(radio)
  expect shoot.cast.has(radio)
}

test "letting someone back into one shot keeps them out of the other" {
  var shoot = two_shots()
  for number in [1, 2] { shoot.set_withheld(ada, number, true) }
  shoot.set_withheld(ada, 1, false)
  expect blocked(shoot) == [[], [(0, 3)]]
}

test "a new name doesn't change what someone allows" {
  var shoot = two_shots()
  shoot.set_withheld(ada, 1, true)
  shoot.describe(ada, "Ada King", "By the door")
  expect blocked(shoot) == [[(4, 10)], []]
}

test "changes that make no sense are ignored" {
  var shoot = two_shots()
  shoot.cut(start + 70s, watched)
  shoot.toggle(:star, start + 70s)
  shoot.toggle(:seen(radio), start + 70s)
  shoot.toggle(:heard(99), start + 70s)
  shoot.set_permission(radio, :voice_only)
  shoot.set_withheld(99, 1, true)
  for (extra, kept) in [(ada, ada), (ada, radio), (radio, ada), (ada, 99), (99, ada)] {
    shoot.merge(extra, kept)
  }

  shoot.name_shot(9, "Gone")
  shoot.shorten_shot(9, 1)
  shoot.delete_shot(9)
  shoot.remove_mark(9, mark(:seen(ada), 4, 10))
  shoot.remove_mark(1, mark(:seen(ada), 4, 9))
  expect shoot == two_shots()
}

test "the shot that's rolling is counted as far as it has got" {
  var shoot = two_shots()
  expect shoot.rolling_shot(start + 90s, watched) is none
  shoot.roll(start + 100s)
  expect shoot.rolling_shot(start + 104.5s, watched)
    == Shot { number: 3, length: 5, marks: [mark(:heard(ben), 0, 5)] }
}

test "a mark can be added afterward, if it's inside the shot and names someone in the cast" {
  var shoot = two_shots()
  expect not shoot.add_mark(2, mark(:heard(radio), 6, 9))
  expect not shoot.add_mark(2, mark(:seen(radio), 6, 8))
  expect not shoot.add_mark(3, mark(:heard(radio), 0, 1))
  expect shoot == two_shots()
  expect shoot.add_mark(2, mark(:heard(radio), 6, 8))
  expect blocked(shoot) == [[], [(6, 8)]]
}

test "a correction replaces one mark, and a bad one loses nothing" {
  var shoot = two_shots()
  expect not shoot.replace_mark(1, mark(:seen(ada), 4, 10), mark(:seen(ben), 4, 11))
  expect shoot == two_shots()
  expect shoot.replace_mark(1, mark(:seen(ada), 4, 10), mark(:seen(ben), 2, 10))
  shoot.remove_mark(1, mark(:star, 5, 10))
  expect shoot.shots[0].marks == [mark(:seen(ben), 2, 10)]
}

test "of someone's several marks, only the chosen one is deleted or replaced" {
  var shoot = two_shots()
  for it in [mark(:seen(ada), 4, 5), mark(:seen(ada), 4, 5), mark(:seen(ada), 6, 8)] {
    expect shoot.add_mark(2, it)
  }

  shoot.remove_mark(2, mark(:seen(ada), 4, 5))
  expect shoot.replace_mark(2, mark(:seen(ada), 6, 8), mark(:seen(ada), 7, 8))
  expect shoot.shots[1].marks.filter(it => it.track == :seen(ada))
    == [mark(:seen(ada), 0, 3), mark(:seen(ada), 4, 5), mark(:seen(ada), 7, 8)]
}

test "a merge moves marks with their notes, and the one that's kept stays in its place" {
  var shoot = two_shots()
  aside = Mark { track: :seen(ben), from: 1, to: 6, note: "In the mirror" }
  expect shoot.add_mark(1, aside)
  shoot.add_subject(Subject { name: "Cy" })
  shoot.merge(ben, ada)
  expect shoot.cast.keys() == [ada, radio, 4]
  expect shoot.shots.map(it => it.marks) == [
    [mark(:seen(ada), 4, 10), mark(:star, 5, 10), Mark { ..aside, track: :seen(ada) }],
    [mark(:seen(ada), 0, 3), mark(:heard(ada), 5, 8)],
  ]
  expect shoot.shots[0].seconds_on(:seen(ada)) == 9 and shoot.recording.tracks() == [:heard(ada)]
}

test "if both are tapped in, the one that's kept has been there since the earlier tap" {
  var shoot = two_shots()
  shoot.roll(start + 100s)
  shoot.toggle(:heard(ada), start + 104s)
  (extra, kept) = each((ada, ben), (ben, ada))
  shoot.merge(extra, kept)
  shoot.toggle(:heard(kept), start + 106s)
  shoot.cut(start + 109s, watched)
  expect shoot.shots[2].marks == [mark(:heard(kept), 0, 7)]
}

data Answer { permission: Permission, withheld_shot: Short }

test "no run of merges allows what any of those merged had refused" (
  answers: (Answer, Answer, Answer, Answer),
  choices: (Short, Short, Short, Short),
) {
  all = [answers.0, answers.1, answers.2, answers.3]
  var shoot = Shoot()
  for it in all {
    shoot.add_subject(Subject {
      name: "Guest",
      permission: it.permission,
      withheld_shots: [it.withheld_shot],
    })
  }

  for (first, second) in [(choices.0, choices.1), (choices.2, choices.3), (choices.0, 0)] {
    var ids = shoot.cast.keys()
    extra = ids.remove(first % ids.size)
    shoot.merge(extra, ids[second % ids.size])
  }

  [last] = shoot.cast.values() else panic("three merges leave one of four")
  for it in all {
    expect last.withheld_shots.has(it.withheld_shot)
    if it.permission == :not_asked { continue }
    expect it.permission.covers_picture or not last.permission.covers_picture
    expect it.permission.covers_sound or not last.permission.covers_sound
  }
}

type Gap = Int where 0 <= it <= 2
data Tap { track: DrawnTrack, gap: Gap, is_roll_or_cut: Bool }

// The tracks that are on in each second of each shot, and then those that are tapped in.
fn tracks_by_second(shoot: Shoot, now: Moment) -> List<List<Track>> {
  shots = shoot.after_cut(now, watched).shots
  shots.flat_map(shot => List.filled_by(shot.length, second => shot.tracks_at(second)))
    + [shoot.recording.tracks()]
}

test "after any taps, the one that's kept is in just the seconds of either" (taps: List<Tap>) {
  var shoot = two_shots(), now = start + 100s
  for tap in taps {
    now += 1s * tap.gap
    shoot.toggle(track_for(tap.track), now)
    if not tap.is_roll_or_cut { continue }
    if shoot.recording.is_rolling() { shoot.cut(now, watched) } else { shoot.roll(now) }
  }

  before = tracks_by_second(shoot, now + 3s)
  shoot.merge(ben, ada)
  after = tracks_by_second(shoot, now + 3s)
  expect after.size == before.size
  for i, was in before {
    var expected = Set.of(was.filter(it => it is :star or it == :heard(radio)))
    if was.has(:seen(ada)) or was.has(:seen(ben)) { expected.add(:seen(ada)) }
    if was.has(:heard(ada)) or was.has(:heard(ben)) { expected.add(:heard(ada)) }
    expect Set.of(after[i]) == expected
  }
}

const noon = Timecode { hours: 12 }

test "a Roll takes the frame under way, and a later sync or a stop changes no shot" {
  var shoot = two_shots()
  shoot.start_sync(noon, start + 100s)
  shoot.roll(start + 102.1s)
  shoot.start_sync(Timecode { hours: 16 }, start + 103s)
  shoot.roll(start + 104s)
  shoot.stop_sync()
  shoot.cut(start + 105s, watched)
  shoot.roll(start + 106s)
  shoot.cut(start + 107s, watched)
  expect shoot.shots.map(it => it.timecode)
    == [none, none, Timecode { hours: 12, seconds: 2, frames: 2 }, none]
}

test "a change of rate ends the sync, and takes the rolling shot's timecode too" {
  var shoot = two_shots()
  shoot.start_sync(noon, start + 100s)
  shoot.roll(start + 100s)
  shoot.set_rate(:fps_25)
  expect shoot.timecode_at(start + 100s) == noon and shoot.recording.timecode == noon
  shoot.set_rate(:fps_24)
  shoot.cut(start + 105s, watched)
  expect shoot.sync is none and shoot.shots[2].timecode is none
}

test "opening a backup ends the sync, even if the file has been given one" {
  var shoot = two_shots()
  shoot.start_sync(noon, start)
  expect shoot.opened_over(shoot.cast).sync is none
}

type Edit =
  | add
  | remove(DrawnTrack)
  | merge(Short, Short)
  | tap(DrawnTrack)
  | roll
  | cut
  | add_mark(DrawnTrack, Short)
  | delete(Short)
  | sync
  | set_rate(Rate)

test "no run of edits makes a shoot whose backup would be refused" (edits: List<Edit>) {
  var shoot = Shoot()
  for i, it in [Edit.add, :add] + edits {
    now = start + 2s * i
    match it {
      :add => _ = shoot.add_subject(Subject { name: "Guest {i}" })
      :remove(drawn) => if track_for(drawn).subject() is some(id) { shoot.remove_subject(id) }
      :merge(extra, kept) => shoot.merge(extra % 4, kept % 4)
      :tap(drawn) => shoot.toggle(track_for(drawn), now)
      :roll => shoot.roll(now)
      :cut => shoot.cut(now, watched)
      :add_mark(drawn, number) => _ = shoot.add_mark(number, mark(track_for(drawn), 0, 1))
      :delete(number) => shoot.delete_shot(number)
      :sync => shoot.start_sync(shoot.rate.timecode_of(-1), now)
      :set_rate(rate) => shoot.set_rate(rate)
    }

    expect not shoot.after_cut(now, watched).is_damaged()
  }
}
