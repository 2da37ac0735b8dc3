// The four singers, each with their letter and their breath.
import ../music/timbre
import ../rules/choir { Breath, Choir, Singer, full_breath }
import ../rules/draft { Draft }
import ./chorister { Chorister }

// There's no draft while the choir is only being listened to.
pub view Singers(choir: Choir, draft: Draft?, is_singing: Bool, on.pick: Singer) {
  <div class="singers" role="group" aria-label="The choir, singing {choir.word.text()}">
    for singer in Singer.all {
      held = choir.letter(singer)
      drafted = draft?.letter(singer)
      letter = drafted else held
      breath = choir.breath(singer)
      <button
        class="plain singer {singer.name}"
        class.exhausted={breath == 0}
        class.changed={letter != held}
        class.forbidden={choir.is_echoing(letter)}
        style.--vigor={F64(breath) / F64(full_breath)}
        aria-label="{singer.title}: {Char(letter)}, breath {breath} of {full_breath}"
        aria-pressed={draft?.cursor == singer}
        disabled={draft is none}
        on.click={on.pick(singer)}
      >
        <Chorister
          singer={singer}
          letter={letter}
          vowel={if is_singing { timbre.vowel_of(held) } else { :hum }}
        />
        <BreathMeter breath={breath}/>
        <span class="name">{singer.title}</span>
      </button>
    }
  </div>
}

view BreathMeter(breath: Breath) {
  <span class="meter">
    if breath == 0 {
      "No breath"
    } else {
      for unit in 1..=full_breath { <i class.full={unit <= breath}></i> }
    }
  </span>
}
