// A slider for the daily hours of some machines.
import browser
import ../desk
import ../edits
import ../finger
import ../gesture
import ../rules/cooling { Machines }
import ../rules/household { Hours }
import ../words

pub view HoursSlider(label: Str, machines: Machines, hours: Hours) {
  // The browser moves the thumb as soon as a finger lands. While that finger may be scrolling, the
  // thumb is put back, and the hours that it reached wait here.
  var held: Hours? = none

  live press = finger.watch(on.decide: begin_drag())

  fn begin_drag() {
    gesture.begin_drag()
    if @held is some(to) { edits.slide_hours(machines, to) }
  }

  fn slide(to: Hours, handle: EventHandle) {
    if not @press.may_be_scrolling { return edits.slide_hours(machines, to) }
    @held = to
    if browser.event_of(handle)?.target?.as<HTMLInputElement>() is some(slider) {
      slider.value = "{hours}"
    }
  }

  // The slider would capture the pointer from its own thumb if it heard the moves too.
  <span on.pointermove={@press.pointer_move(event)}>
    <input
      type="range"
      min="0"
      max="24"
      step="0.25"
      aria-label={label}
      aria-valuetext="{words.duration(hours)} a day"
      value={hours}
      on.input={slide(value, event.handle)}
      on.change={gesture.finish_edit()}
      on.touchstart={@press.touch_start(event.handle)}
      on.pointerdown={
        @held = none
        @press.pointer_down(event)
      }
      on.pointerup={
        @press.pointer_up(event)
        gesture.finish_edit()
      }
      on.pointercancel={
        @press.pointer_cancel()
        gesture.finish_edit()
      }
      on.blur={gesture.leave_control()}
    />
  </span>
}
