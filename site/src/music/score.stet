// A song as music, with a bar for each turn. It depends on nothing but the words, so a replay is
// the same piece that was first sung.
import ../rules/choir { Breath, Singer }
import ../rules/night { Hour }
import ../rules/song { Song, Turn, is_fair }
import ../rules/words { Letter }
import ./harmony { Chord }

// A game goes at the player's pace, and a replay at this one.
pub const bar_length = 2400ms

// How long the last chord takes to fade.
pub const closing_seconds = 6.0

pub data Note { singer: Singer, letter: Letter, pitch: Int, breath: Breath }

// An echo is the note that its letter was last sung on.
pub data EchoNote { note: Note, turns_left: Int }

pub data Bar { notes: List<Note>, echoes: List<EchoNote>, hour: Hour }
  where notes.size == 4 and every at in 0..4 { Int(notes[at].singer) == at }

// The bar has the turn's letters, breaths and hour, and just its echoes.
spec fn is_setting_of(bar: Bar, turn: Turn) -> Bool {
  bar.hour == turn.hour()
    and (every at, note in bar.notes {
      note.letter == turn.choir.word.letters[at] and note.breath == turn.choir.breaths[at]
    })
    and bar.echoes.size == turn.choir.echoes().size
    and every at, echo in turn.choir.echoes() {
      bar.echoes[at].note.letter == echo.letter and bar.echoes[at].turns_left == echo.turns_left
    }
}

// A held letter keeps its pitch, and a new letter gets a new one.
spec fn leads_on(before: Bar, after: Bar) -> Bool {
  every at in 0..4 {
    (after.notes[at].pitch == before.notes[at].pitch)
      == (after.notes[at].letter == before.notes[at].letter)
  }
}

pub fn compose(song: Song) -> List<Bar> {
  claim never panics
  claim result.size == song.turns.size
  claim every at, bar in result { is_setting_of(bar, song.turns[at]) }
  claim every at in 1..result.size { leads_on(result[at - 1], result[at]) }

  var bars = List<Bar>(), last_notes = Map<Letter, Note>()
  var chord = harmony.opening_chord, word = song.turns[0].choir.word
  for at, turn in song.turns {
    invariant bars.size == at
    invariant every letter, note in last_notes { note.letter == letter }
    invariant every letter: Letter {
      if at > 0 and (word.has(letter) or song.turns[at - 1].choir.is_echoing(letter)) {
        last_notes.has(letter)
      }
    }

    invariant word == song.turns[max(at - 1, 0)].choir.word
    invariant if at > 0 {
      every voice in 0..4 {
        bars[at - 1].notes[voice].pitch == chord[voice]
          and bars[at - 1].notes[voice].letter == word.letters[voice]
      }
    }

    chord = harmony.next_chord(chord, word, turn.choir.word, turn.hour())
    word = turn.choir.word
    notes = notes_of(turn, chord)
    for note in notes { last_notes[note.letter] = note }
    prove if at > 0 { is_fair(song.turns[at - 1], turn) }
    prove every letter: Letter {
      if turn.choir.is_echoing(letter) { last_notes.has(letter) }
    }

    echoes = turn.choir.echoes().map(echo => EchoNote {
      note: last_notes.get(echo.letter) else panic("only a letter that was sung can echo"),
      turns_left: echo.turns_left,
    })

    bars.push(Bar { notes, echoes, hour: turn.hour() })
  }

  bars
}

fn notes_of(turn: Turn, chord: Chord) -> List<Note> {
  claim result.size == 4
  claim every at, note in result {
    Int(note.singer) == at
      and note.pitch == chord[at]
      and note.letter == turn.choir.word.letters[at]
      and note.breath == turn.choir.breaths[at]
  }

  Singer.all.map(singer => Note {
    singer,
    letter: turn.choir.letter(singer),
    pitch: chord[Int(singer)],
    breath: turn.choir.breath(singer),
  })
}
