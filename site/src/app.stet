// The page's layout, and its keys.
import notices { Notices }
import site
import widgets/dialog
import widgets/toasts
import widgets/tooltips
import ./focus
import ./game
import ./link
import ./music/speaker { Speaker, WebSpeaker }
import ./performance
import ./place
import ./replacing
import ./rules/words
import ./saves
import ./views/dome { Dome }
import ./views/finale { Finale }
import ./views/hours { Hours }
import ./views/masthead { Masthead }
import ./views/panels { Panel }
import ./views/sheet { Sheet }
import ./views/singers { Singers }

const config = site.Config { base: "./" }

with Speaker = WebSpeaker {}

// Nothing else on the page may change the saved game, so every turn goes through `game.offer`.
claim never uses game.save except [
  game.offer,
  game.give_hint,
  game.undo_turn,
  game.start_over,
  game.take_up,
]

claim never uses Storage.set except [
  game.save,
  game.keep_best,
  performance.toggle_mute,
  place.remember,
]

// A save from an old copy would undo what another tab had done.
claim before saves.keep(_) { game.catch_up returned _ }

// A song that has even one turn is thrown away only when the player has said yes to that very song.
claim before game.start_over() {
  game.song.turns.size == 1
    or any replacing.agrees_to_start_over(asked) returned true { asked == game.song }
}

claim before game.take_up(linked) {
  game.own_song(linked.anthem()).turns.size == 1
    or any replacing.agrees_to_replace(named, asked) returned true {
      named == linked.anthem() and asked == game.own_song(named)
    }
}

fn press(event: KeyEvent) {
  focus.follow_key(event)
  if event.key == "Escape" and performance.is_replaying { return performance.stop_replay() }
  if event.ctrl or event.meta or event.alt or not performance.takes_input { return }

  // Enter is left to the button that has the focus if Tab went there, or there's no word to sing.
  is_for_button = not event.target_is_self and (focus.is_tabbed or game.draft.is_empty())
  match event.key {
    "Enter" if not is_for_button => if performance.is_singing and not event.repeat { game.sing() }
    "Backspace" => game.erase()
    "?" => game.take_hint()
    "Escape" => game.clear_draft()
    "ArrowLeft" => game.move_cursor(-1)
    "ArrowRight" => game.move_cursor(1)
    key => game.write(words.read_letter(key) else return)
  }

  performance.begin()
  event.prevent_default()
}

task report_broken_link {
  run while link.is_broken

  toasts.show("That link's song is damaged, so here is your own.", kind: :warning)
}

task report_unreadable_song {
  run while game.is_unreadable and not performance.is_guest

  toasts.show("Your saved song couldn't be read, so here is a new one.", kind: :warning)
}

view Page() {
  live choir = performance.turn.choir
  live result = performance.attempt?.result()
  live shows_draft = performance.is_singing and performance.takes_input

  <div
    class="page dark {performance.turn.hour().name}"
    class.finished={@result is not none}
    role="presentation"
    on.keydown={press(event)}
    on.keyup={focus.follow_release(event)}
    on.mousedown={focus.follow_pointer()}
    on.click={performance.keep_awake()}
  >
    <div class="screen">
      <Masthead/>
      <Hours turn={performance.turn} shows_score={not performance.is_guest}/>
      <main>
        // Stet would put these at the foot of the window, on top of the keys.
        <div class="notices"><Notices/><Notices status/></div>
        <Finale result={@result}/>
        <Dome echoes={@choir.echoes()} hour={performance.turn.hour()}/>
        <Singers
          choir={@choir}
          draft={if @shows_draft { game.draft } else { none }}
          is_singing={performance.is_singing}
          on.pick={game.select(value)}
        />
        <Panel/>
      </main>
    </div>
    <Sheet/>
    <dialog.ConfirmDialog/>
    <toasts.ToastList/>
    <tooltips.Tooltips/>
  </div>
}
