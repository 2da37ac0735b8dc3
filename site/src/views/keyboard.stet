// The keys on the screen, which also show which letters are forbidden.
import icons { Icon }
import ../game
import ../rules/choir { Choir }
import ../rules/words { Letter }

pub view Keyboard(choir: Choir) {
  <div class="keyboard" role="group" aria-label="Letters">
    <div><Keys letters="QWERTYUIOP" choir={choir}/></div>
    <div>
      <Keys letters="ASDFGHJKL" choir={choir}/>
      <button
        class="plain key hint"
        data-tip={
          if game.attempt is none {
            "A hinted word doesn't count as found"
          } else {
            "An attempt with a hint sets no record"
          }
        }
        disabled={game.must_hold}
        on.click={game.take_hint()}
      >
        "Hint"
      </button>
    </div>
    <div>
      <button class="plain key broad" aria-label="Erase" on.click={game.erase()}>
        <Icon name={icons.delete}/>
      </button>
      <Keys letters="ZXCVBNM" choir={choir}/>
      <button
        class="plain key broad sing"
        class.ready={game.guidance.tone == :ready or game.would_hold}
        on.click={game.sing()}
      >
        if game.would_hold { "Hold" } else { "Sing" }
      </button>
    </div>
  </div>
}

view Keys(letters: Str, choir: Choir) {
  for byte in letters.bytes {
    letter = Letter.of(byte) else continue
    <Key letter={letter} echo_turns={choir.echo_turns(letter)}/>
  }
}

// An echoing key can still be pressed, since that's how a player finds out why it's dark.
view Key(letter: Letter, echo_turns: Int) {
  live note = if echo_turns > 0 {
    ", echoing for {echo_turns.with_noun("turn", "turns")}"
  } else {
    ""
  }

  <button
    class="plain key"
    class.echoing={echo_turns > 0}
    aria-label="{Char(letter)}{@note}"
    on.click={game.write(letter)}
  >
    "{Char(letter)}"
    if echo_turns > 0 { <small>"{echo_turns}"</small> }
  </button>
}
