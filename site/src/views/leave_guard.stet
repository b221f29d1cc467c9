// Has the browser ask before a reload, or a move to another page, loses what's in a form.
import form_state
import router

pub view LeaveGuard(form_id: Str) {
  task ask_while_unsaved {
    run while form_state.is_dirty(form_id)

    await router.ask_before_leaving("Leave without saving?")
  }
}
