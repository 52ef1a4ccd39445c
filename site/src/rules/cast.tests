fn alone(permission: Permission) -> Cast {
  Map.of([Subject { name: "Ada", permission }], subject => (1, subject))
}

test "each release covers just what it says" {
  covered = Permission.all.map(permission => {
    (permits(alone(permission), 1, :seen(1)), permits(alone(permission), 1, :heard(1)))
  })

  expect covered == [
    (false, false),  // Not asked
    (true, true),    // Full
    (false, true),   // Voice only
    (true, false),   // Picture only
    (false, false),  // Declined
    (false, false),  // Withdrawn
  ]
}

test "strangers block, and each is named once, in order" {
  tracks: List<Track> = [:seen(9), :star, :heard(9), :seen(1), :heard(4)]
  expect blockers_among(alone(:full), 1, tracks) == [4, 9]
}

expect not Kind.music.can_have(:voice_only) and Kind.music.can_have(:withdrawn)
