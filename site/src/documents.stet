// What the page writes to files, and reads from them.
import csv
import json { Json }
import unicode
import ./rules/cast { Cast }
import ./rules/clearance { Stretch }
import ./rules/frames { Run, points_of }
import ./rules/presence { Presence }
import ./rules/review { Review }
import ./rules/shoot { Shoot }
import ./rules/shot { Shot }
import ./rules/smpte { Rate, Timecode }
import ./wording { reasons }

// Every field of a Shoot has a default, so this required one is what tells a backup from any other
// JSON.
data Backup { who_is_in_shot: Shoot }
Backup is Json { is_saved = true }

// A shot that's rolling is cut in the backup, or it would be hours long when that's opened. The
// sync is left out, since it goes by this device's clock.
pub fn backup_text(shoot: Shoot, now: Moment, presence: Presence) -> Text {
  claim if shoot.can_be_backed_up() {
    read_backup(result) == shoot.after_cut(now, presence).without_sync()
  }

  json.encode(Backup { who_is_in_shot: shoot.after_cut(now, presence).without_sync() })
}

pub fn read_backup(text: Str) -> Shoot? {
  // Whatever the file holds, it brings no shot that's under way, and no mark for a stranger.
  claim if result is some(shoot) {
    not shoot.recording.is_rolling() and shoot.can_be_backed_up()
  }

  shoot = try json.try_decode<Backup>(text)?.who_is_in_shot
  if shoot.recording.is_rolling() or shoot.is_damaged() { return none }
  shoot
}

// Every stretch of every shot, for the editor's spreadsheet.
pub fn stretch_sheet(cast: Cast, rate: Rate, reviews: [Review]) -> Text {
  var sheet = csv.Writer.for_people(',', [
    :general, :words, :general, :general, :general, :words, :general, :words, :words, :general,
    :general,
  ])
  sheet.write_row([
    "Shot", "Title", "From", "To", "Status", "Waiting on", "Starred seconds", "Starred moments",
    "Clip", "Timecode in", "Timecode out",
  ])
  for review in reviews {
    for i, (in_point, out_point) in points_of(rate, review) {
      sheet.write_row(
        cells(cast, review.shot, review.stretches[i]) + [review.shot.clip, in_point, out_point]
      )
    }
  }

  // Excel needs this mark to read accents.
  "\u{feff}{sheet.take_text()}"
}

fn cells(cast: Cast, shot: Shot, stretch: Stretch) -> List<Text> {
  stars =
    shot.marks.filter(it => it.track == :star and it.from < stretch.to and stretch.from < it.to)
  [
    "{shot.number}",
    shot.title,
    full_time_text(stretch.from),
    full_time_text(stretch.to),
    if stretch.is_cleared() { "Cleared" } else { "Blocked" },
    reasons(cast, stretch.blockers, stretch.is_unwatched),
    "{stretch.starred}",
    stars.map(it => it.note).filter(note => not note.is_empty()).join("; "),
  ]
}

// A spreadsheet would take 1:05 for an hour and five minutes.
fn full_time_text(seconds: Int) -> Text {
  [seconds / 3600, seconds / 60 % 60, seconds % 60].map(part => part.zero_pad(2)).join(":")
}

const reel_start = Timecode { hours: 1 }

// A CMX 3600 edit list. `reel` has the runs of each of the shoot's finished shots.
pub fn edit_list(shoot: Shoot, reel: [List<Run>]) -> Text {
  mode = if shoot.rate.is_drop_frame() { "DROP FRAME" } else { "NON-DROP FRAME" }
  var text = "TITLE: {on_one_line(shoot.title)}\nFCM: {mode}\n\n", number = 0, at = 0
  for i, shot in shoot.shots {
    start = shot.timecode else continue
    clip = on_one_line(shot.clip)
    for run in reel[i] {
      place = Run { from: at, to: at + run.to - run.from }
      (source_in, source_out) = run.points(shoot.rate, start)
      (record_in, record_out) = place.points(shoot.rate, reel_start)
      (number, at) = (number + 1, place.to)
      text.add("{number.zero_pad(3)}  AX       AA/V  C        ")
      text.add("{source_in} {source_out} {record_in} {record_out}\n")
      if not clip.is_blank() { text.add("* FROM CLIP NAME: {clip}\n") }
    }
  }

  text
}

// What followed a line break could be read as an event.
fn on_one_line(text: Str) -> Text {
  unicode.split_where(text, c => c < ' ' or c is '\u{85}' | '\u{2028}' | '\u{2029}').join(" ")
}
