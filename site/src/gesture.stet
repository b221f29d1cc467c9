// What the volunteer is in the middle of doing to one control. Its edits make a run, which is one
// step to undo, since they would otherwise push every earlier step out of the history.
//
// A view says what happened to its control, in this order:
//
//   A drag          begin_drag, edits.slide_hours at each move, and then finish_edit
//   An arrow key    edits.slide_hours, and then finish_edit
//   Typed hours     edits.enter_hours
//   A reading       edits.type_reading at each key
//
// Each control calls leave_control when it loses the focus, and the reading's field does at Enter
// too. Calling that or finish_edit again does no harm.
import ./rules/cooling { Machines }
import ./rules/household { Household, Identity, Reading }

pub type Control = hours(Machines) | reading

// An open reading that the hours have passed, in an edit that isn't finished. It can't be saved, so
// it's held here, and is saved again if the drag comes back below it.
data Passed { who: Identity, reading: Reading }

data Gesture { run: Control? = none, passed: Passed? = none, is_dragging: Bool = false }

var now = Gesture {}

pub fn begin_drag() { @now = Gesture { is_dragging: true } }

// The hours are where they'll stay, so a reading that they've passed is closed. The run goes on, so
// that the next key joins it.
pub fn finish_edit() { @now = Gesture { run: @now.run } }

// A control only loses the focus to a slider once the drag's first move has been made.
pub fn leave_control() {
  if not @now.is_dragging { end_run() }
}

// The rest isn't for views. A run also ends at any other step, at Undo and Redo, and when another
// household is opened.
pub fn end_run() { @now = Gesture { is_dragging: @now.is_dragging } }

pub fn begin_run(control: Control) { @now.run = control }

pub fn is_in_run(control: Control) -> Bool { @now.run == some(control) }

pub fn hold_any_passed_reading(slid: Household?) {
  @now.passed = if slid is some(home) and home.has_reached_reading() {
    home.reading.map(reading => Passed { who: home.identity(), reading })
  } else {
    none
  }
}

pub fn held_reading(who: Identity) -> Reading? {
  if @now.passed is some(passed) and passed.who == who { passed.reading } else { none }
}
