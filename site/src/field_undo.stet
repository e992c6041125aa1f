// Keeps the browser's own undo within the field that has the focus. The browser has one list of
// steps for the whole page, and takes the newest, whichever field it's in.
import browser

// The browser tells the field that a step would change, before it takes that step.
pub fn refuse_step_elsewhere(handle: EventHandle) {
  event = browser.event_of(handle)?.as<InputEvent>() else return
  field = event.target?.as<browser.Element>() else return
  is_step = event.input_type is "historyUndo" | "historyRedo"
  if is_step and not has_focus(field) { event.prevent_default() }
}

// A refused step stays the newest, and would hide the focused field's own.
pub fn forget_other_inputs_steps() {
  for input in document.query_selector_all("input:not([type=checkbox], [type=file])") {
    if not has_focus(input) { forget_steps(input) }
  }
}

// Steps that were made on a field's old text would garble the text that replaces it.
pub fn forget_steps_of(id: Str) {
  field = document.get_element_by_id(id)?.as<HTMLElement>() else return
  had_focus = has_focus(field)
  forget_steps(field)
  if had_focus { field.focus(prevent_scroll: true) }
}

// The browser forgets a field's steps when it's taken off the page, even if it's put straight back.
fn forget_steps(field: browser.Element) {
  _ = field.parent_node?.insert_before(field, field.next_sibling)
}

fn has_focus(field: browser.Element) -> Bool { field.is_same_node(document.active_element) }
