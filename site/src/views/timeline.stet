// A shot's timeline: its stretches, and under them a row for each thing that was logged.
import icons { Icon }
import ../rules/cast { Track, permits }
import ../rules/lanes { Lane, lanes_of }
import ../rules/review { Review }
import ../rules/shot { Shot }
import ../rules/shot_time { ruler_ticks, time_text }
import ../state
import ../wording { is_music, name_of, not_watched, span_text, track_name }
import ./strip { Span, Stretches, percent }

// `children` are laid over the rows, and line up with them.
pub view Timeline(review: Review, children: view()) {
  live length = review.shot.length

  <div class="timeline">
    <div class="ruler" aria-hidden="true">
      for tick in ruler_ticks(@length) {
        <span style.left="{percent(tick, @length)}%">{time_text(tick)}</span>
      }
    </div>
    <div class="lane"><strong class="lane-name">"Footage"</strong><Stretches review={review}/></div>
    if not review.shot.unwatched.is_empty() { <UnwatchedRow shot={review.shot}/> }
    for lane in lanes_of(state.shoot.cast, review.shot) key lane.track {
      <LaneRow lane={lane} shot={review.shot}/>
    }
    <div class="overlay">children()</div>
  </div>
}

view UnwatchedRow(shot: Shot) {
  <div class="lane">
    <span class="lane-name">
      <Icon name={icons.eye_off}/><span class="in-full">{not_watched}</span>
    </span>
    <div class="marks unwatched">
      for i, span in shot.unwatched key i {
        <Span
          from={span.from}
          to={span.to}
          length={shot.length}
          class="blocked"
          label="{span_text(span.from, span.to)} {not_watched}"
        />
      }
    </div>
  </div>
}

view LaneRow(lane: Lane, shot: Shot) {
  live cast = state.shoot.cast
  live is_permitted = permits(@cast, shot.number, lane.track)

  <div class="lane">
    <span class="lane-name">
      <TrackIcon track={lane.track}/>
      <span>
        if lane.track.subject() is some(id) { "{name_of(@cast, id)}" } else { "Starred" }
      </span>
    </span>
    <div class="marks">
      for i, mark in lane.marks key i {
        <Span
          from={mark.from}
          to={mark.to}
          length={shot.length}
          class={
            if lane.track == :star {
              "star"
            } else if @is_permitted {
              "permitted"
            } else {
              "blocked"
            }
          }
          label={
            "{span_text(mark.from, mark.to)} {track_name(@cast, mark.track)} {mark.note}".trim()
          }
        />
      }
    </div>
  </div>
}

pub view TrackIcon(track: Track) {
  match track {
    :seen(_) => <Icon name={icons.eye}/>
    :heard(id) if is_music(state.shoot.cast, id) => <Icon name={icons.music}/>
    :heard(_) => <Icon name={icons.mic}/>
    :star => <Icon name={icons.star}/>
  }
}
