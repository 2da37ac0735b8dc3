import ./game
import ./rules/words
import ./views/dome { Dome }
import ./views/keyboard { Keyboard }
import ./views/singers { Singers }

fn press(event: KeyEvent) {
  if event.ctrl or event.meta or event.alt or game.is_over { return }
  match event.key {
    // With no word to sing, Enter is left to the button that has the focus.
    "Enter" if not game.draft.is_empty() or event.target_is_self => if not event.repeat {
      game.sing()
    }
    "Backspace" => game.erase()
    "Escape" => game.clear_draft()
    "ArrowLeft" => game.move_cursor(-1)
    "ArrowRight" => game.move_cursor(1)
    key => game.write(words.read_letter(key) else return)
  }

  event.prevent_default()
}

view Page() {
  <div class="page dark {game.turn.hour().name}" on.keydown={press(event)}>
    <main>
      <Dome echoes={game.turn.choir.echoes()}/>
      <Singers choir={game.turn.choir} draft={game.draft} on.pick={game.select(value)}/>
      <p class="advice {game.guidance.tone.name}" role="status">{game.guidance.text}</p>
      <Keyboard choir={game.turn.choir}/>
    </main>
  </div>
}
