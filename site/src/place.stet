// Which song the player is in.
import browser
import page
import ./rules/anthem { Anthem }

const key = "dome.anthem"

// This is none in the free song. Each tab has its own, and a new tab takes the last that was
// chosen.
pub var anthem = Anthem.read(recall())

pub fn go_to(chosen: Anthem?) {
  @anthem = chosen
  remember(:local, key)
  keep_for_tab()
}

// Back can revive this page after a later one has changed what the tab remembers.
task keep_place {
  loop {
    keep_for_tab()
    await Window.wait_for(["pageshow"])
  }
}

fn keep_for_tab() {
  remember(:session, key)
  if history_key() is some(name) { remember(:session, name) }
}

// It's no loss of work if this fails, so the player isn't told.
pub fn remember(area: page.StorageArea, name: Str) {
  _ = Storage.set(area, name, "{@anthem?.number() else 0}")
}

fn recall() -> Text {
  latest = Storage.get(:session, key) else Storage.get(:local, key) else ""
  left = Storage.get(:session, history_key() else key) else return latest

  // Back returns to the song that was left there, even if it has to load the page afresh.
  if left != latest and window.navigation.activation?.navigation_type == :traverse { return left }

  latest
}

// A key for this step of the tab's history, if the browser can tell one step from another.
fn history_key() -> Text? {
  if not window.supports("navigation") { return none }
  "{key}.{try window.navigation.current_entry?.key}"
}
