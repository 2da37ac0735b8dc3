// The title, and the buttons that are always there.
import icons { Icon }
import widgets/dialog
import ../game
import ../performance
import ../replacing
import ../rules/choir { full_breath }
import ../rules/night { words_an_hour }
import ../rules/words
import ./contents { Contents }

pub view Masthead() {
  var shows_rules = false
  var shows_book = false
  live restart = if game.attempt is none { "New song" } else { "Start again" }

  <header>
    <h1>"Breath " <span>"Under the Dome"</span></h1>
    <div class="tools">
      <button class="ghost book" on.click={@shows_book = true}>"Anthems"</button>
      <button
        class="ghost icon"
        aria-label="Mute"
        data-tip="Mute"
        aria-pressed={performance.is_muted}
        on.click={performance.toggle_mute()}
      >
        <Icon name={if performance.is_muted { icons.volume_x } else { icons.volume_2 }}/>
      </button>
      <button
        class="ghost icon"
        aria-label="How to play"
        data-tip="How to play"
        on.click={@shows_rules = true}
      >
        <Icon name={icons.circle_question_mark}/>
      </button>
      // Over a link, it wouldn't be clear which anthem this starts again.
      if game.attempt is none or not performance.is_guest {
        <button
          class="ghost icon"
          aria-label={@restart}
          data-tip={@restart}
          on.click={replacing.start_new_song()}
        >
          <Icon name={icons.rotate_ccw}/>
        </button>
      }
    </div>
  </header>
  if @shows_book { <Contents on.close={@shows_book = false}/> }
  if @shows_rules { <Rules on.close={@shows_rules = false}/> }
}

view Rules(on.close) {
  <dialog.Dialog aria-label="The rules" on.close={on.close()}>
    <h2 tabindex="-1" autofocus>"How to play"</h2>
    <dl>
      <dt>"Change one or two letters"</dt>
      <dd>
        "Type a new word and press Enter, or pick a singer and then a letter. The choir knows "
        "{words.listed.size.with_commas()} words."
      </dd>
      <dt>"Let them breathe"</dt>
      <dd>
        "A singer who changes takes a full breath, which is {full_breath} units. Holding a letter "
        "costs one unit a turn, and a singer who has none left must change."
      </dd>
      <dt>"Mind the echoes"</dt>
      <dd>
        "A letter that leaves the word echoes in the dome, and nobody can sing it until it fades. "
        "Its small number counts the turns. Vowels are precious."
      </dd>
      <dt>"Sing until dawn"</dt>
      <dd>
        "Every {words_an_hour} new words bring the next hour, in which echoes last a turn longer. "
        "The song ends only when no word can relieve the singers who are out of breath."
      </dd>
      <dt>"If you're stuck"</dt>
      <dd>
        "Press Hint or the ? key. Your score is the number of different words that you found "
        "without one."
      </dd>
      <dt>"Sing an anthem"</dt>
      <dd>
        "Each has three goals to sing in order, and a par to match. You can take turns back, but an "
        "attempt that has had a hint sets no record."
      </dd>
      <dt>"Sing on from a link"</dt>
      <dd>
        "The link's words don't count as found, and an attempt that has its turns sets no record."
      </dd>
    </dl>
    <button class="primary" on.click={on.close()}>"Back to the choir"</button>
  </dialog.Dialog>
}
