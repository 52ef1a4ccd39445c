// One shot in full, with a playhead that shows who was there at any second.
import widgets/tabs
import ../navigation
import ../rules/review { Review }
import ../rules/shot_time { time_text }
import ../state
import ../wording { shot_name }
import ./clip_name { ClipName }
import ./mark_table { MarkTable }
import ./monitor { Monitor }
import ./shot_tools { ShotTools }
import ./stretch_table { StretchTable }
import ./strip { percent }
import ./timeline { Timeline }

pub view ShotDetail(review: Review) {
  var dragged_to = opening_second(review)

  // The shot may have been shortened since the playhead was placed.
  live playhead = min(@dragged_to, review.shot.length - 1)

  <article class="panel">
    <header>
      <div><h2>{shot_name(review.shot)}</h2><ClipName shot={review.shot}/></div>
      if state.is_finished(review.number) { <ShotTools shot={review.shot}/> }
    </header>
    <Monitor
      shot_number={review.number}
      tracks={review.shot.tracks_at(@playhead)}
      second={@playhead}
      shot={review.shot}
    >
      "Shot {review.number}"
    </Monitor>
    <Timeline review={review}>
      <Playhead second={@playhead} length={review.shot.length} on.move={@dragged_to = value}/>
    </Timeline>
    <small class="muted">"Drag along the timeline to see who was there."</small>
    <Lists review={review} playhead={@playhead}/>
  </article>
}

table ListKind | title: Str {
  stretches    | "Stretches"
  marks        | "Correct the log"
}

view Lists(review: Review, playhead: Int) {
  var showing = ListKind.stretches

  <tabs.Tabs
    id="lists"
    aria-label="Lists"
    items={ListKind.all}
    selected={@showing}
    on.select={@showing = value}
  >
    view label(kind) { "{kind.title}" }
  </tabs.Tabs>
  <tabs.Panel id="lists" class="list-panel">
    match @showing {
      :stretches => <StretchTable review={review}/>
      :marks if state.is_finished(review.number) => <MarkTable
        shot={review.shot}
        playhead={playhead}
        key={review.number}
      />
      :marks => <p class="empty">"This shot is still rolling. You can correct it after the cut."</p>
    }
  </tabs.Panel>
}

fn opening_second(review: Review) -> Int {
  if navigation.chosen_shot == review.number and navigation.cue is some(second) { return second }
  review.shot.marks.first_where(mark => mark.track == :star)?.from else 0
}

// An unseen slider covers the timeline, and brings the browser's own dragging and keys.
view Playhead(second: Int, length: Int, on.move: Int) {
  <input
    type="range"
    class="scrubber"
    aria-label="Playhead"
    aria-valuetext={time_text(second)}
    min="0"
    max={length - 1}
    value={second}
    on.input={on.move(value)}
  />
  <div class="playhead" style.left="{percent(second * 2 + 1, length * 2)}%"></div>
}
