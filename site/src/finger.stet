// A finger that lands on a slider or the chart may only be scrolling the page, so it mustn't do
// anything until it has gone sideways, or has tapped. A mouse is never in doubt.
import browser

// A browser has begun to scroll, and sent a pointercancel, before a finger has gone this far.
const deciding_pixels = 16.0

data Landing { id: Int, x: F64, y: F64 }

// `on.decide` comes when a press turns out to be meant for the control.
pub helper watch(on.decide: PointerEvent) {
  var landing: Landing? = none
  var has_stopped_a_scroll = false

  pub live may_be_scrolling = @landing is not none

  fn decide(event: PointerEvent) {
    @landing = none
    on.decide(event)
  }

  fn distances(event: PointerEvent) -> (F64, F64)? {
    from = try @landing
    if from.id != event.id { return none }
    ((event.client_x - from.x).abs(), (event.client_y - from.y).abs())
  }

  pub fn pointer_down(event: PointerEvent) {
    if not (event.touch or event.pen) { return decide(event) }
    @landing = Landing { id: event.id, x: event.client_x, y: event.client_y }
    @has_stopped_a_scroll = false
  }

  // A touch can't be canceled if it lands while the page is still gliding from a swipe.
  pub fn touch_start(handle: EventHandle) {
    @has_stopped_a_scroll = browser.event_of(handle) is some(touch) and not touch.cancelable
  }

  pub fn pointer_move(event: PointerEvent) {
    (across, down) = distances(event) else return
    if across >= deciding_pixels and across > down { decide(event) }
  }

  pub fn pointer_up(event: PointerEvent) {
    (across, down) = distances(event) else return
    if max(across, down) < deciding_pixels and not @has_stopped_a_scroll { decide(event) }
    @landing = none
  }

  pub fn pointer_cancel() { @landing = none }
}
