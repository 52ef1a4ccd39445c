import ./cast { Permission, blockers_among }
import ./examples { DrawnMark, cast_of, shot_from }
import ./review { review }

test "each starred moment's figures agree with a count of its seconds" (
  drawn: List<DrawnMark>,
  for_ada: Permission,
  for_ben: Permission,
) {
  (cast, shot) = (cast_of(for_ada, for_ben), shot_from(drawn))
  highlights = highlights_of(review(cast, shot))
  expect highlights.size == shot.marks.count(it => it.track == :star)
  for it in highlights {
    by_second = List.filled_by(it.star.to - it.star.from, i => {
      blockers_among(cast, shot.number, shot.tracks_at(it.star.from + i))
    })

    expect it.cleared() == by_second.count(blockers => blockers.is_empty())
    expect Set.of(it.blockers()) == Set.of(by_second.flat_map(blockers => blockers))
  }
}
