import widgets/dialog
import widgets/tooltips
import ./game
import ./music/speaker { Speaker, WebSpeaker }
import ./performance
import ./rules/words
import ./views/dome { Dome }
import ./views/hours { Hours }
import ./views/masthead { Masthead }
import ./views/panels { Panel }
import ./views/singers { Singers }

with Speaker = WebSpeaker {}

live is_playing = performance.has_begun and not game.is_over

fn press(event: KeyEvent) {
  if event.ctrl or event.meta or event.alt or game.is_over { return }
  match event.key {
    // With no word to sing, Enter is left to the button that has the focus.
    "Enter" if not game.draft.is_empty() or event.target_is_self => if not event.repeat {
      game.sing()
    }
    "Backspace" => game.erase()
    "Escape" => game.clear_draft()
    "ArrowLeft" => game.move_cursor(-1)
    "ArrowRight" => game.move_cursor(1)
    key => game.write(words.read_letter(key) else return)
  }

  performance.begin()
  event.prevent_default()
}

view Page() {
  <div class="page dark {game.turn.hour().name}" on.keydown={press(event)}>
    <Masthead/>
    <Hours turn={game.turn}/>
    <main>
      <Dome echoes={game.turn.choir.echoes()}/>
      <Singers
        choir={game.turn.choir}
        draft={if @is_playing { game.draft } else { none }}
        is_singing={@is_playing}
        on.pick={game.select(value)}
      />
      <Panel/>
    </main>
    <dialog.ConfirmDialog/>
    <tooltips.Tooltips/>
  </div>
}
