import ./cast { Permission, permits }
import ./examples { DrawnMark, DrawnSpans, ada, ben, cast_of, mark, radio, shot_from }
import ./footage { Footage }
import ./shot { Mark }

// Ada is in far more footage than Ben, but less of hers is starred.
const counter = Shot {
  number: 1,
  length: 100,
  marks: [mark(:seen(ada), 0, 80), mark(:heard(ben), 75, 100), mark(:star, 70, 90)],
}

const window = Shot {
  number: 2,
  length: 30,
  marks: [mark(:seen(ben), 0, 10), mark(:heard(radio), 20, 30), mark(:star, 8, 12)],
}

test "starred footage decides the order, across all the shots" {
  expect rank(cast_of(:not_asked, :not_asked), [counter, window]) == [
    Lead { id: ben, starred: 12, seconds: 30, shares: [Share { others: [ada], starred: 5 }] },
    Lead { id: ada, starred: 5, seconds: 75, shares: [Share { others: [ben], starred: 5 }] },
    Lead { id: radio, starred: 0, seconds: 10, shares: [] },
  ]
}

test "someone with a limited release is listed for what the limit holds up" {
  expect rank(cast_of(:full, :voice_only, for_radio: :full), [counter, window])
    == [Lead { id: ben, starred: 2, seconds: 10, shares: [] }]
}

test "someone who said no isn't listed, and what they share isn't promised" {
  expect rank(cast_of(:not_asked, :declined), [counter])
    == [Lead { id: ada, starred: 5, seconds: 75, shares: [] }]
}

test "a pair who share a starred moment come before someone who frees only plain footage" {
  shot = Shot {
    number: 1,
    length: 60,
    marks: [
      mark(:seen(ada), 10, 60),
      mark(:seen(ben), 0, 5),
      mark(:heard(radio), 0, 8),
      mark(:star, 0, 5),
    ],
  }

  expect rank(cast_of(:not_asked, :not_asked), [shot]).map(lead => lead.id) == [radio, ben, ada]
}

test "the largest share comes first" {
  marks: List<Mark> = [
    mark(:star, 0, 10),
    mark(:seen(ada), 0, 10),
    mark(:seen(ben), 0, 3),
    mark(:heard(radio), 3, 10),
  ]
  leads = rank(cast_of(:not_asked, :not_asked), [Shot { number: 1, length: 10, marks }])
  expect leads[0].shares
    == [Share { others: [radio], starred: 7 }, Share { others: [ben], starred: 3 }]
}

test "a withheld shot is promised to nobody" {
  var cast = cast_of(:not_asked, :not_asked, for_radio: :full)
  cast[ben].withheld_shots.push(counter.number)
  expect rank(cast, [counter, window]) == [
    Lead { id: ada, starred: 5, seconds: 75, shares: [] },
    Lead { id: ben, starred: 2, seconds: 10, shares: [] },
  ]
}

test "nobody is sent to someone who only appears beside a refusal" {
  shot = Shot { number: 1, length: 9, marks: [mark(:seen(ada), 2, 5), mark(:seen(ben), 0, 9)] }
  expect rank(cast_of(:not_asked, :withdrawn), [shot]).is_empty()
}

expect rank(cast_of(:not_asked, :not_asked), []).is_empty()

fn cleared(cast: Cast, shot: Shot) -> Footage {
  footage_where(stretches_of(cast, shot), it => it.is_cleared())
}

test "signing frees just what the ranking promised" (
  drawn: List<DrawnMark>,
  spans: DrawnSpans,
  for_ada: Permission,
  for_ben: Permission,
  is_withheld: Bool,
) {
  var cast = cast_of(for_ada, for_ben)
  shot = shot_from(drawn, spans: spans)
  if is_withheld { cast[ada].withheld_shots.push(shot.number) }
  for lead in rank(cast, [shot]) {
    var signed = copy cast
    signed[lead.id].permission = :full
    promised = Footage { seconds: lead.seconds, starred: lead.starred }
    expect cleared(signed, shot) == cleared(cast, shot).plus(promised)
  }
}

// Whose permission is missing in one second, worked out without the stretches.
fn missing_at(cast: Cast, shot: Shot, second: Int) -> List<Int> {
  [ada, ben, radio].filter(id => shot.marks.any(it => {
    it.from <= second < it.to
      and it.track.subject() == id
      and not permits(cast, shot.number, it.track)
  }))
}

test "the list, its shares and its ties agree with a count of the seconds" (
  drawn: List<DrawnMark>,
  spans: DrawnSpans,
  for_ada: Permission,
  for_ben: Permission,
  is_withheld: Bool,
) {
  var cast = cast_of(for_ada, for_ben)
  shot = shot_from(drawn, spans: spans)
  if is_withheld { cast[ada].withheld_shots.push(shot.number) }
  var listed = Set<Int>(), shared = Map<(Int, List<Int>), Int>()
  for second in 0..shot.length {
    missing = missing_at(cast, shot, second)
    if is_withheld and missing.has(ada) { continue }
    if missing.any(id => cast[id].permission is :declined | :withdrawn) { continue }
    for id in missing {
      listed.add(id)
      if missing.size > 1 and shot.tracks_at(second).has(:star) and not shot.is_unwatched(second) {
        shared.get_or_insert((id, missing.filter(other => other != id)), 0) += 1
      }
    }
  }

  leads = rank(cast, [shot])
  expect leads.map(lead => lead.id).sorted() == [ada, ben, radio].filter(id => listed.has(id))
  shares = leads.flat_map(lead => lead.shares.map(it => ((lead.id, it.others), it.starred)))
  expect shares.sorted() == shared.map((who, starred) => (who, starred)).sorted()
  figures = leads.map(lead => (lead.starred, lead.shares.sum(it => it.starred), lead.seconds))
  expect figures == figures.sorted().reversed()
}
