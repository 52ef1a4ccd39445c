// The buttons at the top of every screen.
import icons { Icon }
import ../figures
import ../navigation
import ../rules/shot_time { time_text }
import ../state
import ./shoot_menu { ShootMenu }

pub view Toolbar() {
  <div class="tools">
    if state.is_rolling and navigation.screen != :log {
      <button
        class="ghost"
        aria-label="Back to the shot that’s rolling"
        on.click={navigation.go_to(:log)}
      >
        <span class="tally"></span>
        "{time_text(figures.second)}"
      </button>
    }
    <button
      class="ghost icon"
      aria-label="Undo"
      data-tip="Undo"
      disabled={not state.history.can_undo()}
      on.click={state.undo_change()}
    >
      <Icon name={icons.undo_2}/>
    </button>
    <button
      class="ghost icon"
      aria-label="Redo"
      data-tip="Redo"
      disabled={not state.history.can_redo()}
      on.click={state.redo_change()}
    >
      <Icon name={icons.redo_2}/>
    </button>
    <ShootMenu/>
  </div>
}
