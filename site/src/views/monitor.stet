// A camera monitor that shows who's in picture and sound at one moment, and whether that's usable.
import icons { Icon }
import ../rules/cast { SubjectId, Track, blockers_among, permits }
import ../rules/shot { Shot }
import ../rules/shot_time { time_text }
import ../state
import ../wording { name_of, not_watched, verdict }
import ./confirm_offer { ConfirmOffer }
import ./scenery { Cafe, Figure }
import ./timeline { TrackIcon }

// There's no `shot` on standby. `children` go in the top left corner.
pub view Monitor(
  shot_number: Int,
  tracks: [Track],
  second: Int,
  shot: read Shot?,
  children: view(),
) {
  live cast = state.shoot.cast
  live blockers = blockers_among(@cast, shot_number, tracks)
  live is_unwatched = shot is some(it) and it.is_unwatched(second)
  live is_cleared = @blockers.is_empty() and not @is_unwatched
  live seen = @cast.keys().filter(id => tracks.has(:seen(id)))
  live heard = @cast.keys().filter(id => tracks.has(:heard(id)))

  <section class="monitor" class.is-blocked={not @is_cleared} aria-label="Monitor">
    <div class="picture" class.is-starred={tracks.has(:star)}>
      <Cafe/>
      <div class="readout">
        <span class="caption">children()</span>
        if tracks.has(:star) {
          <span class="star-lamp"><Icon name={icons.star}/>"Starred"</span>
        }
        <span role="timer" class="clock">{time_text(second)}</span>
      </div>
      <ul class="in-picture" aria-label="In picture">
        for id in @seen {
          <InPicture id={id} is_permitted={permits(@cast, shot_number, :seen(id))}/>
        }
      </ul>
      if @seen.is_empty() { <p class="nobody">"Nobody in picture"</p> }
      if shot is some(it) { <ConfirmOffer shot={it}/> }
    </div>
    <ul class="in-sound" aria-label="In sound">
      for id in @heard {
        <InSound id={id} is_permitted={permits(@cast, shot_number, :heard(id))}/>
      }
      if @heard.is_empty() {
        <li class="quiet"><Icon name={icons.mic_off}/>"No voices or music"</li>
      }
    </ul>
    <p class="verdict" role="status">
      <Icon name={if @is_cleared { icons.circle_check } else { icons.ban }}/>
      // Too many names are cut short, and mustn't take the last reason with them.
      words = verdict(@cast, @blockers, @is_unwatched)
      if words.strip_suffix(not_watched) is some(names) {
        <span>{names}</span><span class="last-reason">{not_watched}</span>
      } else {
        <span>{words}</span>
      }
    </p>
  </section>
}

view InPicture(id: SubjectId, is_permitted: Bool) {
  <li class.lacks-permission={not is_permitted}>
    <span class="tag">{name_of(state.shoot.cast, id)}</span>
    <Figure seed={id} is_obscured={not is_permitted}/>
  </li>
}

view InSound(id: SubjectId, is_permitted: Bool) {
  <li class.lacks-permission={not is_permitted}>
    <TrackIcon track={Track.heard(id)}/>
    <span>{name_of(state.shoot.cast, id)}</span>
    <span class="levels" aria-hidden="true"><i></i><i></i><i></i><i></i></span>
  </li>
}
