// An anthem's goals, and how many turns have gone on them.
import ../rules/anthem { Anthem }
import ../rules/song { Turn }

pub view Goals(anthem: Anthem, turns: [Turn]) {
  live next = anthem.reached(turns).size

  <div class="anthem">
    <h2>"Anthem {anthem.number()}" <small>", from {anthem.opening().text()}"</small></h2>
    <ol aria-label="Goals">
      for at, goal in anthem.goals() key at {
        <li class="goal" class.reached={at < @next} aria-current={at == @next}>
          <small>
            if at < @next { "Sung" } else if at == @next { "Next" } else { "Then" }
          </small>
          " "
          <b>{goal.text()}</b>
        </li>
      }
    </ol>
    <dl>
      <div><dt>"Turns"</dt><dd>"{turns.size - 1}"</dd></div>
      <div><dt>"Par"</dt><dd>"{anthem.par}"</dd></div>
    </dl>
  </div>
}
