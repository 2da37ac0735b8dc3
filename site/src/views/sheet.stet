// The song so far, as a list of its words beside the lines that the four voices have taken.
import icons { Icon }
import ../music/score { Bar, Note }
import ../performance
import ../sharing

// The style sheet gives every row and heading this height, in pixels.
const row_height = 30

pub view Sheet() {
  task follow_the_singing {
    restart on performance.position

    await next_draw()
    rows_above = performance.position + Int(performance.turn.hour())
    Window.scroll("bars", 0, max(rows_above - 4, 0) * row_height)
  }

  live goal_turns = performance.attempt?.reached() else []

  <aside aria-label="The song so far">
    <header>
      <h2>"The song"</h2>
      <button
        class="ghost icon"
        aria-label="Replay from the start"
        data-tip="Replay from the start"
        on.click={performance.replay_from(0)}
      >
        <Icon name={icons.play}/>
      </button>
      <button
        class="ghost icon"
        aria-label="Download the music"
        data-tip="Download the music"
        aria-busy={sharing.download.running}
        on.click={sharing.download()}
      >
        <Icon name={icons.download}/>
      </button>
      <button
        class="ghost icon"
        aria-label="Copy a link to the song"
        data-tip="Copy a link to the song"
        on.click={sharing.copy_link()}
      >
        <Icon name={icons.link}/>
      </button>
    </header>
    <div id="bars">
      for at, bar in performance.bars key at {
        before = performance.bars[max(at - 1, 0)]
        if at == 0 or before.hour != bar.hour { <h3>{bar.hour.title}</h3> }
        <Row at={at} bar={bar} before={before} goal={@goal_turns.find(at)}/>
      }
      if performance.bars.size == 1 {
        <p>
          "Each word that you sing adds a chord. Press any of them to hear the piece from there."
        </p>
      }
    </div>
  </aside>
}

// `goal` is the position of the goal that this turn reached, if it reached one.
view Row(at: Int, bar: Bar, before: Bar, goal: Int?) {
  live word = performance.song.turns[at].choir.word
  live mark = if goal is some(position) { ", goal {position + 1}" } else { "" }

  <button
    class="plain bar"
    class.reached={goal is not none}
    aria-label="Replay from turn {at}, {@word.text()}{@mark}"
    aria-current={at == performance.position}
    on.click={performance.replay_from(at)}
  >
    <small>
      if at > 0 { "{at}" }
    </small>
    <span class="word">
      for voice, note in bar.notes key voice {
        is_held = at > 0 and note.letter == before.notes[voice].letter
        <span class={note.singer.name} class.held={is_held}>"{Char(note.letter)}"</span>
      }
    </span>
    if goal is not none { <span class="star"><Icon name={icons.star}/></span> }
    <svg class="lines" viewBox="0 0 100 {row_height}" preserveAspectRatio="none" aria-hidden="true">
      for voice, note in bar.notes key voice {
        <path class={note.singer.name} d={line_to(note, before.notes[voice])}/>
      }
    </svg>
  </button>
}

// A voice's line slides to its new note, and then runs straight down for as long as that's held.
fn line_to(note: Note, before: Note) -> Text {
  (from, to) = (across(before.pitch), across(note.pitch))
  "M{from} 0C{from} 9 {to} 7 {to} 16V{row_height}"
}

// Low notes are on the left, where the bass stands.
fn across(pitch: Int) -> F64 { F64(pitch - 41) * 2.5 }
