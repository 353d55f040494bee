// A field for something that's saved with the hole, where the page's undo replaces the browser's.
import browser
import ../keys
import ../logbook

// It sends what was typed at Enter, or when the focus leaves, and then shows `saved` again.
pub view SavedField(label: Str, saved: Text, on.enter: Text) {
  // What's being typed is taken back first, all at once. After that, the keys are the buttons.
  fn undo_or_redo(event: KeyEvent, shown: Str) {
    match keys.action_of(event) {
      some(:undo) => if shown == saved { logbook.undo() } else { set_text(event.handle, saved) }
      some(:redo) => if shown == saved { logbook.redo() }
      else => return
    }

    event.prevent_default()
  }

  <input
    aria-label={label}
    inputmode="decimal"
    autocomplete="off"
    value={saved}
    on.keydown={undo_or_redo(event, value)}
    on.beforeinput={if value == saved { refuse_browser_undo(event.handle) }}
    on.change={on.enter(value)}
  />
}

// Writes straight into the field that an event came from. What's being typed is in no var, and
// what's saved hasn't changed, so there's nothing to change that would draw the field again.
fn set_text(handle: EventHandle, text: Str) {
  if browser.event_of(handle)?.target?.as<HTMLInputElement>() is some(input) { input.value = text }
}

// The browser has one undo for all the fields, so from its menu or from another field it could
// rewrite an entry that was taken long ago.
fn refuse_browser_undo(handle: EventHandle) {
  edit_event = browser.event_of(handle)?.as<InputEvent>() else return
  if edit_event.input_type.starts_with("history") { edit_event.prevent_default() }
}
