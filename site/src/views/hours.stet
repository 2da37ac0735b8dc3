// How far the night has gone, and the player's score or goals.
import ../game
import ../performance
import ../rules/night { Hour, words_an_hour }
import ../rules/song { Turn }
import ./goals { Goals }

pub view Hours(turn: Turn, shows_score: Bool) {
  <section aria-label="The night">
    <ol>
      for hour in Hour.all {
        <li class.past={Int(hour) < Int(turn.hour())} aria-current={hour == turn.hour()}>
          <span class="title">{hour.title}</span>
          <small>"{hour.echo_length}-turn echoes"</small>
          <span class="track"><i style.width="{share_sung(hour, turn.new_words)}%"></i></span>
        </li>
      }
    </ol>
    <p>{outlook(turn)}</p>
    if performance.attempt is some(attempt) {
      <Goals anthem={attempt.anthem} turns={attempt.song.turns[..performance.position + 1]}/>
    } else if shows_score {
      <dl>
        <div><dt>"Found"</dt><dd>"{game.score}"</dd></div>
        <div><dt>"Best"</dt><dd>"{game.best}"</dd></div>
      </dl>
    }
  </section>
}

// As a percentage. Dawn has no end, so it's complete as soon as it's reached.
fn share_sung(hour: Hour, new_words: Int) -> Int {
  if hour == :dawn and new_words >= hour.start() { return 100 }
  (new_words - hour.start()).clamp(0, words_an_hour) * 100 / words_an_hour
}

fn outlook(turn: Turn) -> Text {
  if turn.choir.is_over() { return "Ended at {turn.hour().title}" }
  next = turn.hour().next() else return "Dawn has come. Sing on!"
  "{(next.start() - turn.new_words).with_noun("new word", "new words")} until {next.title}"
}
