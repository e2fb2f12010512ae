// A browser keeps one list of typing for the whole page, so its Undo and Redo can reach a field
// that was left long ago, and is out of sight.
import browser

// Takes a `beforeinput`, which comes from the field that's about to change. Unlike a key, that's
// the same on any keyboard, from the browser's menu and behind a dialog.
pub fn keep_undo_at_cursor(handle: EventHandle) {
  change = browser.event_of(handle)?.as<InputEvent>() else return
  field = change.target_element else return
  if change.input_type is "historyUndo" | "historyRedo" and not field.matches(":focus") {
    change.prevent_default()
  }
}
