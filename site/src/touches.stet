// Touches on the watch's buttons. A phone sends no click for a finger that slips, or that isn't the
// only one down. It may also cancel the pointer when nothing scrolls, so these are touch events.
import browser
import ./watch { Control }

// A finger that has gone no further than this is keeping still.
const tremble_pixels = 5.0

// The two halves of a double tap are no further apart than this.
const double_tap_time = 500ms
const double_tap_pixels = 40.0

// `x` and `y` are where it landed on the screen, and `page_top` is where the page was then.
data Finger {
  x: F64,
  y: F64,
  page_top: F64,
  is_second_tap: Bool,
  has_set_off: Bool = false,
  has_scrolled: Bool = false,
}

var fingers = Map<Int, Finger>()
var first_tap: PointerEvent? = none

// For a click that may bring one of the buttons under the finger. Stet drops the rest of a double
// click by itself, but not the touch that comes before it.
pub action ignore_double_tap(click: PointerEvent) {
  restart if running

  @first_tap = click
  await next_draw()  // A long study is slow to draw, and no touch is heard meanwhile.
  await sleep(double_tap_time)
  @first_tap = none
}

pub fn hear_touches(button: Element, control: Control) {
  button.on_touchstart(event => land(event, button), passive: true)
  button.on_touchmove(event => follow(event, button), passive: true)
  button.on_touchend(event => lift(event, button, control))
  button.on_touchcancel(event => forget(event, button))
}

fn land(event: TouchEvent, button: Element) {
  for touch in touches_on(button, event) {
    @fingers[touch.identifier] = Finger {
      x: touch.screen_x,
      y: touch.screen_y,
      page_top: page_top(),
      is_second_tap: is_second_tap(touch),
    }
  }
}

fn is_second_tap(touch: Touch) -> Bool {
  first = @first_tap else return false
  (touch.client_x - first.client_x).hypot(touch.client_y - first.client_y) <= double_tap_pixels
}

fn follow(event: TouchEvent, button: Element) {
  for touch in touches_on(button, event) {
    edit finger = @fingers.get(touch.identifier) else continue
    (across, down) = (touch.screen_x - finger.x, touch.screen_y - finger.y)
    if down.abs() > tremble_pixels and page_top() != finger.page_top { finger.has_scrolled = true }

    // A flick can be over before the page is seen to move. So this also goes by how a lone finger
    // sets off, as the browser does.
    if not finger.has_set_off and max(across.abs(), down.abs()) > tremble_pixels {
      finger.has_set_off = true
      is_swipe = event.touches.size == 1 and down.abs() > across.abs()
      if is_swipe and has_room_to_scroll(finger.page_top, down) { finger.has_scrolled = true }
    }
  }
}

fn lift(event: TouchEvent, button: Element, control: Control) {
  for touch in touches_on(button, event) {
    finger = @fingers.swap_remove(touch.identifier) else continue
    if finger.has_scrolled or not is_over(touch, button) { continue }

    // The click that may follow would be a second press.
    if event.cancelable { event.prevent_default() }
    if not finger.is_second_tap { watch.run(control) }
  }
}

fn forget(event: TouchEvent, button: Element) {
  for touch in touches_on(button, event) { _ = @fingers.swap_remove(touch.identifier) }
}

// An event lists every finger that changed at that moment, wherever it landed.
fn touches_on(button: Element, event: TouchEvent) -> List<Touch> {
  event.changed_touches.filter(it => button.contains(it.target.as<Node>()))
}

fn is_over(touch: Touch, button: Element) -> Bool {
  box = button.get_bounding_client_rect()
  box.left <= touch.client_x <= box.right and box.top <= touch.client_y <= box.bottom
}

// Unlike the window's own position, this follows a page that's zoomed in.
fn page_top() -> F64 { window.visual_viewport?.page_top else window.scroll_y }

fn has_room_to_scroll(top: F64, finger_down_by: F64) -> Bool {
  if finger_down_by > 0.0 { return top >= 1.0 }
  shown = window.visual_viewport?.height else F64(window.inner_height)
  F64(document.document_element.scroll_height) - shown - top >= 1.0
}
