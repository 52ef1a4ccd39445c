import ./clearance { stretches_of }
import ./examples { ada, ben, cast_of, mark }
import ./shot { Shot }

fn outline(rate: Rate, shot: Shot) -> List<(Int, Int)> {
  stretches = stretches_of(cast_of(:declined, :declined), shot)
  frames_of(rate, stretches, shot.length).map(run => (run.from, run.to))
}

// At 23.976, seconds 1 to 4 each begin late in a frame: 23, 47, 71 and 95.
test "a frame across two stretches goes to the later one, unless that one is cleared" {
  shot = Shot { number: 1, length: 4, marks: [mark(:seen(ada), 1, 2), mark(:seen(ben), 2, 3)] }
  expect outline(:fps_23_976, shot) == [(0, 23), (23, 47), (47, 72), (72, 95)]
  expect outline(:fps_24, shot) == [(0, 24), (24, 48), (48, 72), (72, 96)]
}

test "after 1001 seconds, a fractional rate's frames meet the second exactly" {
  shot = Shot { number: 1, length: 2002, marks: [mark(:seen(ada), 0, 1001)] }
  expect outline(:fps_29_97, shot) == [(0, 30_000), (30_000, 60_000)]
}

test "a shot of no length has no frames" {
  expect outline(each(Rate.all), Shot { number: 1, length: 0 }).is_empty()
}
