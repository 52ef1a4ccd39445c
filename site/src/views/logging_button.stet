// A button that each finger presses once. A browser makes no click while a second finger is down,
// so a finger counts as it lifts. The mouse and the keys still click.
import browser

// A finger that lifts within this many pixels of where it landed hasn't slid away, even if it's
// just off the button's edge, or the button has moved.
const wobble = 15.0

pub view LoggingButton(on.press: PointerEvent, children: view(), ...button) {
  var landings = Map<Int, (F64, F64)>()

  // A lone finger is followed by a click, which mustn't count as well.
  var has_counted_finger = false

  fn land(pointer: PointerEvent) {
    @has_counted_finger = false
    if pointer.touch { @landings[pointer.id] = (pointer.client_x, pointer.client_y) }
  }

  // A lone touch that can't be canceled has landed on a page that's still scrolling, to stop it.
  fn forget_if_scrolling(handle: EventHandle) {
    touch = browser.event_of(handle)?.as<TouchEvent>() else return
    if not touch.cancelable and touch.touches.size == 1 { @landings.clear() }
  }

  action lift(finger: PointerEvent) {
    overlap if running

    (x, y) = @landings.swap_remove(finger.id) else return
    is_over = 0.0 <= finger.x <= finger.width and 0.0 <= finger.y <= finger.height
    has_slid = max((finger.client_x - x).abs(), (finger.client_y - y).abs()) > wobble
    if has_slid and not is_over { return }
    @has_counted_finger = true

    // As a click would, this finishes a star's note before the press can start another.
    document.active_element?.blur()
    await next_draw()
    await on.press(finger)
  }

  // The click is prevented where it can be, since the press may have moved another control under
  // it.
  <button
    ...
    on.pointerdown={land(event)}
    on.touchstart={forget_if_scrolling(event.handle)}
    on.pointercancel={_ = @landings.swap_remove(event.id)}
    on.pointerup={lift(event)}
    on.touchend={if @has_counted_finger { event.prevent_default() }}
    on.click={if not @has_counted_finger or event.click_count == 0 { on.press(event) }}
  >
    children()
  </button>
}
