// One shot in full, with a playhead that shows who was there at any second.
import ../navigation
import ../rules/review { Review }
import ../rules/timecode { timecode }
import ../wording { shot_name }
import ./monitor { Monitor }
import ./stretch_table { StretchTable }
import ./strip { percent }
import ./timeline { Timeline }

pub view ShotDetail(review: Review) {
  var playhead = opening_second(review)

  <article class="panel">
    <header><h2>{shot_name(review.shot)}</h2></header>
    <Monitor
      shot_number={review.number}
      tracks={review.shot.tracks_at(@playhead)}
      second={@playhead}
    >
      "Shot {review.number}"
    </Monitor>
    <Timeline review={review}>
      <Playhead second={edit @playhead} length={review.shot.length}/>
    </Timeline>
    <small class="muted">"Drag along the timeline to see who was there."</small>
    <StretchTable review={review}/>
  </article>
}

fn opening_second(review: Review) -> Int {
  if navigation.chosen_shot == review.number and navigation.cue is some(second) { return second }
  review.shot.marks.first_where(mark => mark.track == :star)?.from else 0
}

// An unseen slider covers the timeline, and brings the browser's own dragging and keys.
view Playhead(edit second: Int, length: Int) {
  <input
    type="range"
    class="scrubber"
    aria-label="Playhead"
    aria-valuetext={timecode(@second)}
    min="0"
    max={length - 1}
    value={edit @second}
  />
  <div class="playhead" style.left="{percent(@second * 2 + 1, length * 2)}%"></div>
}
