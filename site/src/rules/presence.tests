import ./examples { start }

// The page is on screen at each of these times from the Roll.
fn seen_at(times: [Duration]) -> Presence {
  var presence = Presence()
  for time in times { presence.note(start + time) }
  presence
}

fn Presence.outline(self, now: Duration) -> List<(Int, Int)> {
  length = min(now.seconds() + 1, 86_400)
  @spans(start, start + now, length).map(it => (Int(it.from), Int(it.to)))
}

test "a gap of ten seconds is let off, and a longer one is rounded outward" {
  expect seen_at([0s, 9.5s, 19.5s]).outline(20s).is_empty()
  expect seen_at([0s, 9.5s, 19.501s]).outline(20s) == [(9, 20)]
}

test "a span grows while the page is away, until the shot stops growing" {
  presence = seen_at([0s, 9.5s])
  expect presence.outline(19.5s).is_empty() and presence.outline(30.5s) == [(9, 31)]
  expect seen_at([0s, 9.5s, 25h]).outline(26h) == [(9, 86_400)]
}

test "time away before the Roll isn't counted, and a lost record leaves it all unwatched" {
  expect seen_at([-1h, 8s]).outline(9s).is_empty()
  expect Presence().outline(1m) == [(0, 61)]
}

test "a tab that's told late that it was hidden doesn't count as on screen until then" {
  var presence = seen_at([0s, 5s])
  presence.note_leaving(start + each(5.5s, 13s, 17s))
  presence.note(start + 20.5s)
  expect presence.outline(21s) == [(5, 21)]
}

test "old absences are forgotten only after a gap" {
  var presence = seen_at([0s, 20s, 25s])
  presence.forget_before(start + 25s)
  expect presence.outline(25s) == [(0, 21)]
  presence.note(start + 1m)
  presence.forget_before(start + 1m)
  expect presence == seen_at([1m])
}
