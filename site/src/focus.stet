// How the focus came to be where it is, which decides whether Enter sings or presses a button.
import ./rules/words

// Whether Tab put it there, and no letter has been typed since.
pub var is_tabbed = false

pub fn follow_key(event: KeyEvent) {
  if event.ctrl or event.meta or event.alt { return }
  if event.key == "Tab" { @is_tabbed = true }
  if words.read_letter(event.key) is not none { @is_tabbed = false }
}

// When Tab comes in from the browser's toolbar, the page hears only its release.
pub fn follow_release(event: KeyEvent) {
  if event.key == "Tab" and not is_in_dialog() { follow_key(event) }
}

// This has to run before the press has moved the focus.
pub fn follow_pointer() {
  is_on_focused = not Window.find("button:focus:hover", "").is_empty()
  if not is_on_focused and not is_in_dialog() { @is_tabbed = false }
}

// A dialog gives the focus back to where it was, so nothing that's done in one counts.
fn is_in_dialog() -> Bool { not Window.find("dialog", "").is_empty() }
