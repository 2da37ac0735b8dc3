// An anthem's goals, and how many turns have gone on them.
import ../performance
import ../rules/anthem { Anthem }
import ../rules/song { Turn }

pub view Goals(anthem: Anthem, turns: [Turn]) {
  live next = anthem.reached(turns).size

  <div class="anthem">
    <h2>"Anthem {anthem.number()}" <small>", from {anthem.opening().text()}"</small></h2>
    <ol aria-label="Goals">
      for at, goal in anthem.goals() key at {
        <li class="goal" class.reached={at < @next} aria-current={at == @next}>
          <small>
            if at < @next { "Sung" } else if at == @next { "Next" } else { "Then" }
          </small>
          " "
          <b>{goal.text()}</b>
        </li>
      }
    </ol>
    <dl>
      <div><dt>"Turns"</dt><dd>"{turns.size - 1}"</dd></div>
      <div><dt>"Par"</dt><dd>"{anthem.par}"</dd></div>
    </dl>
    if not performance.is_guest {
      // Enter presses the button that has the focus, so it could undo the word that it has just
      // sung. A click therefore leaves the focus where it is, and a held key doesn't count.
      <button
        class="take-back"
        on.mousedown={event.prevent_default()}
        on.keydown={if event.key == "Enter" and event.repeat { event.prevent_default() }}
        on.click={performance.take_back()}
      >
        "Take back"
      </button>
    }
  </div>
}
