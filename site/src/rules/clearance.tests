import ./cast { Permission }
import ./examples { DrawnMark, ada, ben, cast_of, mark, radio, shot_from }
import ./shot { UnwatchedSpan }

fn outline(cast: Cast, shot: Shot) -> List<(Int, Int, List<Int>)> {
  stretches_of(cast, shot).map(it => (Int(it.from), Int(it.to), it.blockers))
}

const chat = Shot {
  number: 1,
  length: 60,
  marks: [
    mark(:heard(radio), 50, 60),
    mark(:seen(ada), 0, 60),
    mark(:heard(ben), 10, 30),
    mark(:seen(ben), 20, 55),
    mark(:star, 15, 25),
  ],
}

test "a voice-only release clears speech, but not picture" {
  expect outline(cast_of(:full, :voice_only), chat)
    == [(0, 20, []), (20, 50, [ben]), (50, 55, [ben, radio]), (55, 60, [radio])]
}

test "a picture-only release clears picture, but not speech" {
  expect outline(cast_of(:full, :picture_only, for_radio: :full), chat)
    == [(0, 10, []), (10, 30, [ben]), (30, 60, [])]
}

test "a star is shared between the stretches that it spans, and overlapping stars count once" {
  shot = Shot { ..chat, marks: chat.marks + [mark(:star, 18, 27)] }
  expect stretches_of(cast_of(:full, :voice_only), shot).map(it => it.starred) == [5, 7, 0, 0]
}

test "an unwatched span is blocked, and still names whoever lacks permission" {
  unwatched: List<UnwatchedSpan> = [
    UnwatchedSpan { from: 5, to: 18 },
    UnwatchedSpan { from: 17, to: 40 },
  ]
  stretches =
    stretches_of(cast_of(:full, :voice_only, for_radio: :full), Shot { ..chat, unwatched })
  expect stretches.map(it => (Int(it.to), it.blockers, it.is_unwatched, it.is_cleared())) == [
    (5, [], false, true),
    (20, [], true, false),
    (40, [ben], true, false),
    (55, [ben], false, false),
    (60, [], false, true),
  ]
}

test "an empty room is cleared, and a shot of no length has no stretches" {
  expect outline(Cast(), Shot { number: 1, length: 9 }) == [(0, 9, [])]
  expect outline(Cast(), Shot { number: 1, length: 0 }).is_empty()
}

test "neighboring stretches are never waiting on the same people" (
  drawn: List<DrawnMark>,
  for_ada: Permission,
  for_ben: Permission,
) {
  stretches = stretches_of(cast_of(for_ada, for_ben), shot_from(drawn))
  for i in 1..stretches.size {
    expect Set.of(stretches[i - 1].blockers) != Set.of(stretches[i].blockers)
  }
}
