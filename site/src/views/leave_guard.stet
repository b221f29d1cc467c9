// Has the browser ask before a reload, or a move to another page, loses unsaved work.
import form_state
import router

// The browser asks for as long as this is drawn.
pub view AskBeforeLeaving() {
  task ask { await router.ask_before_leaving("Leave without saving?") }
}

pub view LeaveGuard(form_id: Str) {
  if form_state.is_dirty(form_id) { <AskBeforeLeaving/> }
}
