// The screen that's used while filming.
import browser
import icons { Icon }
import ../figures
import ../logging
import ../navigation
import ../rules/recording { star_lead_in }
import ../rules/shot { Mark }
import ../rules/shot_time { time_text }
import ../state
import ../wording { name_of }
import ./board { Board }
import ./logging_button { LoggingButton }
import ./monitor { Monitor }
import ./shots { ShotList }
import ./strip { Legend }
import ./sync_bar { SyncBar }
import ./timeline { Timeline }

const latest_count = 4
const double_tap_ms = 500.0

pub view LogScreen() {
  live number = state.shoot.recording.number

  <div class="log">
    <div class="camera">
      <SyncBar/>
      <Monitor
        shot_number={@number}
        tracks={state.shoot.recording.tracks()}
        second={figures.second}
        shot={figures.rolling_review?.shot}
      >
        if state.is_rolling {
          <span class="tally"></span>"Rolling · Shot {@number}"
        } else {
          "Standby · Shot {@number}"
        }
      </Monitor>
      <Transport/>
      <section class="panel progress">
        if figures.rolling_review is some(review) {
          <header><h2>"Shot {review.number} so far"</h2><Legend/></header>
          <Timeline review={review}></Timeline>
        } else {
          <header><h2>"Latest shots"</h2><Legend/></header>
          <ShotList reviews={figures.reviews[max(0, figures.reviews.size - latest_count)..]}/>
        }
      </section>
    </div>
    <div class="side">
      <Board/>
      if not state.is_rolling { <NextToAsk/> }
    </div>
  </div>
}

// The top of the ranking, for the pause between shots.
view NextToAsk() {
  lead = figures.leads.first() else return

  if lead.starred == 0 { return }

  <button class="plain next-to-ask" on.click={navigation.go_to(:ask)}>
    <span>
      <strong>"Next to ask: {name_of(state.shoot.cast, lead.id)}."</strong>
      " A yes would free {time_text(lead.starred)} of starred footage."
    </span>
    <Icon name={icons.arrow_right}/>
  </button>
}

view Transport() {
  live is_starring = state.shoot.recording.is_on(:star)
  live stars =
    figures.rolling_review.map(it => it.shot.marks.filter(mark => mark.track == :star)) else []

  <div class="transport" id="transport" tabindex="-1">
    <RollButton/>
    <LoggingButton
      class="starring"
      class.is-on={@is_starring}
      disabled={not state.is_rolling}
      data-tip="A star starts {star_lead_in} seconds before you tap, and runs until you tap again"
      on.press={logging.toggle(:star)}
    >
      <Icon name={icons.star}/>
      if @is_starring { "End star" } else { "Star this" }
      <span class="key-hint" aria-hidden="true">"s"</span>
    </LoggingButton>
    <StarNote stars={@stars}/>
  </div>
}

// The second press of a double one would undo the first, and leave a stub of a shot. The browser
// counts nearby taps together whatever they land on, so only a mouse goes by its count.
view RollButton() {
  // When this was last tapped, unless something else has been since.
  var last_tap: F64? = none

  task notice_other_taps {
    document.on_pointerup(it => if it.target_element?.id != "roll" { @last_tap = none })
    await until false
  }

  fn press(it: PointerEvent) {
    is_tap = it.touch or it.pen
    is_repeat = if is_tap {
      @last_tap is some(last) and it.time_stamp - last < double_tap_ms
    } else {
      it.click_count >= 2
    }

    @last_tap = if is_tap { it.time_stamp } else { none }
    if not is_repeat { logging.roll_or_cut() }
  }

  <LoggingButton id="roll" class="roll" class.is-rolling={state.is_rolling} on.press={press(value)}>
    <Icon name={if state.is_rolling { icons.square } else { icons.circle }}/>
    if state.is_rolling { "Cut" } else { "Roll" }
    <span class="key-hint" aria-hidden="true">"c"</span>
  </LoggingButton>
}

// Each key is saved, since the field can go without losing the focus first. Enter leaves it, so
// that the keys go back to logging. It's there before the first star too, so that it moves nothing.
view StarNote(stars: [Mark]) {
  <label class="star-note" class.is-idle={stars.is_empty()}>
    "★ What happened?"
    <input
      key={stars.size}
      maxlength="120"
      autocomplete="off"
      disabled={stars.is_empty()}
      value={stars.last()?.note else ""}
      on.input={logging.note_star(value)}
      on.change={logging.finish_note(value)}
      on.keydown.enter={Window.focus("transport")}
    />
  </label>
}
