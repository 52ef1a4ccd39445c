// Syncing to the camera's timecode. The bar keeps one height, and a refusal lies over the monitor,
// so that no button moves during a shot.
import tab
import ../logging
import ../state
import ../timing
import ../wording { rate_text, timecode_refusal }

pub view SyncBar() {
  var typed = ""
  var problem = ""

  live running = state.shoot.timecode_at(timing.latest)

  task follow_timecode {
    run while tab.visible
    restart on state.shoot.sync

    sync = copy (state.shoot.sync else return)
    loop {
      now = timing.now()
      await sleep(sync.until_next_second(state.shoot.rate, now) else return)
    }
  }

  fn submit() {
    timecode = state.shoot.rate.read(@typed) catch e {
      @problem = timecode_refusal(e, state.shoot.rate)
      return
    }

    logging.start_sync(timecode)
    (@typed, @problem) = ("", "")

    // The keys go back to logging.
    Window.focus("transport")
  }

  <form class="sync" aria-label="Timecode sync" on.submit={submit()}>
    <p class="reading" class.is-synced={@running is not none}>
      <strong role="timer">{@running.map(it => it.to_the_second()) else "No sync"}</strong>
      <small>{rate_text(state.shoot.rate)}</small>
    </p>
    <input
      aria-label="Camera timecode"
      placeholder="Timecode"
      inputmode="numeric"
      autocomplete="off"
      value={edit @typed}
      on.input={@problem = ""}
    />
    <button
      disabled={@typed.is_blank()}
      data-tip="Type a timecode, and tap as the camera reaches it"
    >
      "Sync"
    </button>
    <button
      type="button"
      class="ghost"
      aria-label="Stop the sync"
      disabled={@running is none}
      on.click={logging.stop_sync()}
    >
      "Stop"
    </button>
    if not @problem.is_empty() { <p class="alert danger" role="alert">{@problem}</p> }
  </form>
}
