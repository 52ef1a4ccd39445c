import ./examples { ada, ben, cast_of, mark }

test "totals keep cleared and blocked apart, across shots" {
  cast = cast_of(:full, :not_asked)
  shots = [
    Shot { number: 1, length: 30, marks: [mark(:seen(ben), 10, 17), mark(:star, 8, 13)] },
    Shot { number: 2, length: 20, marks: [mark(:seen(ada), 0, 20), mark(:star, 0, 4)] },
  ]

  expect grand_totals(shots.map(shot => review(cast, shot))) == Totals {
    cleared: Footage { seconds: 43, starred: 6 },
    blocked: Footage { seconds: 7, starred: 3 },
  }
}
