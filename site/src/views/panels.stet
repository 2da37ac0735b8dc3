// What's under the choir: a welcome, then the keys, and then how the song ended.
import ../advice
import ../game
import ../performance
import ../replacing
import ./keyboard { Keyboard }

pub view Panel() {
  <div class="panel">
    if performance.is_replaying {
      <Replay/>
    } else if performance.is_guest {
      <Invitation/>
    } else if game.is_over {
      <Ending/>
    } else if not performance.is_singing {
      <Welcome/>
    } else {
      <p class="advice {game.guidance.tone.name}" role="status">{game.guidance.text}</p>
      <Keyboard choir={game.turn.choir}/>
    }
  </div>
}

view Welcome() {
  <h2>
    if game.attempt is some(attempt) {
      "Anthem {attempt.anthem.number()}: sing the goals in order"
    } else {
      "Keep the word sounding until dawn"
    }
  </h2>
  <p>
    "Change one or two letters to make another word. Only the singers who change get to breathe, "
    "and a letter that's left behind can't be sung again until its echo fades."
  </p>
  <button class="primary" autofocus on.click={performance.begin()}>
    if game.song.turns.size > 1 { "Go on singing" } else { "Begin singing" }
  </button>
}

view Ending() {
  <h2 role="status">"The song has ended"</h2>
  <p>{advice.ending(game.turn.choir)} " " {advice.summary(game.turn)}</p>
  <div class="row">
    <button class="primary" on.click={performance.replay_from(0)}>"Hear it from the start"</button>
    <button on.click={replacing.start_new_song()}>
      if game.attempt is none { "Sing another" } else { "Start again" }
    </button>
  </div>
}

view Invitation() {
  live turns = performance.song.turns

  <h2>
    "Someone sent you " if performance.attempt is none { "a song" } else { "an anthem" }
  </h2>
  <p>
    if performance.attempt is some(attempt) {
      <b>"Anthem {attempt.anthem.number()}. {attempt.anthem.text()}"</b>
    }
    "It goes from {@turns[0].choir.word.text()} to {performance.turn.choir.word.text()} in "
    "{(@turns.size - 1).with_noun("turn", "turns")}, a letter or two at a time."
  </p>
  <div class="row">
    <button class="primary" autofocus on.click={performance.replay_from(0)}>"Listen"</button>
    if not performance.song.latest().choir.is_over() {
      <button on.click={replacing.sing_on()}>"Sing on from here"</button>
    }
    if performance.attempt is some(attempt) {
      <button on.click={performance.open(attempt.anthem)}>"Try this anthem"</button>
    } else {
      <button on.click={performance.return_to_game()}>"Sing your own"</button>
    }
  </div>
}

view Replay() {
  <h2>"Listening"</h2>
  <p>
    "Turn {performance.position} of {performance.song.turns.size - 1}, at {performance.turn.hour().title}"
  </p>
  <button autofocus on.click={performance.stop_replay()}>"Stop listening"</button>
}
