import ./examples { DrawnMark, DrawnTrack, shot_from, track_for }

test "time on a track matches a count of its seconds" (marks: List<DrawnMark>, drawn: DrawnTrack) {
  (shot, track) = (shot_from(marks), track_for(drawn))
  seconds = List.filled_by(shot.length, second => shot.tracks_at(second))
  expect shot.seconds_on(track) == seconds.count(tracks => tracks.has(track))
}
