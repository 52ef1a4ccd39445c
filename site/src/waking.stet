// Keeps the screen awake while a shot rolls, since a screen that locks leaves it unwatched.
import browser
import tab
import ./state

// This is a port so that a test can see what the browser is asked for.
pub port Display {
  stay_awake(is_wanted: Bool) within forever
}

pub data ThisDisplay {}

var lock: WakeLockSentinel? = none

pub ThisDisplay is Display {
  fn stay_awake(self, is_wanted: Bool) -> Display.stay_awake {
    await set_lock(is_wanted)
    :ok
  }
}

// A browser may have no wake lock, or refuse one to save its battery. The shot rolls all the same.
fn set_lock(is_wanted: Bool) {
  if @lock.take() is some(held) {
    await held.release() catch _ {}
  }

  if is_wanted and navigator.supports("wakeLock") {
    @lock = await navigator.wake_lock.request() catch _ { return }
  }
}

// The browser drops the lock of a tab that's hidden, so it's asked again when the tab is back.
live is_needed = state.is_rolling and tab.visible

task keep_awake {
  loop {
    await until @is_needed
    _ = await Display.stay_awake(true)
    await until not @is_needed
    _ = await Display.stay_awake(false)
  }
}
