import ./examples { start }

const at_two = Sync { timecode: Timecode { hours: 14 }, at: start }

fn reading(rate: Rate, later: Duration) -> Text? {
  at_two.timecode_at(rate, start + later).map(it => it.written(rate))
}

test "an hour after a sync, only the whole rates and drop-frame have kept up with the clock" {
  expect Rate.all.map(rate => reading(rate, 1h) else "")
    == ["14:59:56:09", "15:00:00:00", "15:00:00:00", "14:59:56:12", "15:00:00;00"]
}

test "a frame is under way until the next one begins" {
  expect reading(:fps_25, 39ms) == "14:00:00:00" and reading(:fps_25, 40ms) == "14:00:00:01"
}

test "a sync runs through midnight, ends after 12 hours, and says nothing of earlier times" {
  expect reading(:fps_25, 12h - 1ms) == "01:59:59:24"
  expect reading(:fps_25, each(12h, 24h, -1ms)) is none
}

type Elapsed = Int where 0 <= it < 43_200_000

test "the wait ends just as the next second shows, or the sync ends" (rate: Rate, ms: Elapsed) {
  later = Duration.from_ms(each(Int(ms), 43_199_999))
  pause = at_two.until_next_second(rate, start + later) else panic("the sync is running")
  seconds = [later, later + pause - 1ms, later + pause]
    .map(it => (reading(rate, it) else ""))
    .map(it => "{it.first_bytes(8)}")
  expect seconds[0] == seconds[1] and seconds[1] != seconds[2]
}
