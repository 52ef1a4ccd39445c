import ./examples { DrawnShots, shots_from, timecodes_in }

fn shot_at(number: Int, typed: Str, clip: Str = "") -> Shot {
  timecode = Rate.fps_25.read(typed) catch _ { panic("that's a timecode") }
  Shot { number, length: 60, clip, timecode }
}

fn do_overlap(a: Shot, b: Shot) -> Bool { not overlaps_among(:fps_25, [a, b]).is_empty() }

test "shots overlap if they have a frame in common, even through midnight" {
  (typed, is_overlap) = each(
    ("23:58:30:00", false),
    ("23:58:30:01", true),
    ("23:59:30:00", true),
    ("00:00:29:24", true),
    ("00:00:30:00", false),
  )
  expect do_overlap(shot_at(1, "23:59:30:00"), shot_at(2, typed)) == is_overlap
}

test "only two clip names that differ in more than case tell overlapping shots apart" {
  (a, b, is_overlap) = each(
    ("", "", true),
    ("A1", "", true),
    (" ", "A1", true),
    ("É1", "é1", true),
    ("A1", "A2", false),
  )
  expect do_overlap(shot_at(1, "10000000", clip: a), shot_at(2, "10000000", clip: b)) == is_overlap
}

test "the overlaps are those found by listing every shot's timecodes" (
  rate: Rate,
  drawn: DrawnShots,
) {
  shots = shots_from(rate, drawn)
  var pairs = List<(Int, Int)>()
  for i, a in shots {
    timecodes = Set.of(timecodes_in(rate, a))
    for b in shots[i + 1..] {
      are_apart = a.clip != "" and b.clip != "" and a.clip.lower_ascii() != b.clip.lower_ascii()
      if not are_apart and timecodes_in(rate, b).any(it => timecodes.has(it)) {
        pairs.push((a.number, b.number))
      }
    }
  }

  expect overlaps_among(rate, shots).flat_map(it => it.others.map(other => (it.number, other)))
    == pairs
}
