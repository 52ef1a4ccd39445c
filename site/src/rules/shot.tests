import ./examples { DrawnMark, DrawnSpans, DrawnTrack, Short, shot_from, track_for }

test "time on a track matches a count of its seconds" (marks: List<DrawnMark>, drawn: DrawnTrack) {
  (shot, track) = (shot_from(marks), track_for(drawn))
  seconds = List.filled_by(shot.length, second => shot.tracks_at(second))
  expect shot.seconds_on(track) == seconds.count(tracks => tracks.has(track))
}

test "shortening a shot changes none of the seconds that remain" (
  marks: List<DrawnMark>,
  spans: DrawnSpans,
  end: Short,
) {
  shot = shot_from(marks, spans: spans)
  for second in 0..end {
    expect shot.ending_at(end).tracks_at(second) == shot.tracks_at(second)
    expect shot.ending_at(end).is_unwatched(second) == shot.is_unwatched(second)
  }

  expect shot.ending_at(shot.length + 1) == shot
}
