// A song as music, with a bar for each turn. It depends on nothing but the words, so a replay is
// the same piece that was first sung.
import ../rules/choir { Breath, Singer }
import ../rules/night { Hour }
import ../rules/song { Song, Turn }
import ../rules/words { Letter }
import ./harmony { Chord }

// A game goes at the player's pace, and a replay at this one.
pub const bar_length = 2400ms

// How long the last chord takes to fade.
pub const closing_seconds = 6.0

pub data Note { singer: Singer, letter: Letter, pitch: Int, breath: Breath }

// An echo is the note that its letter was last sung on.
pub data EchoNote { note: Note, turns_left: Int }

pub data Bar { notes: List<Note>, echoes: List<EchoNote>, hour: Hour }

pub fn compose(song: Song) -> List<Bar> {
  claim result.size == song.turns.size

  var bars = List<Bar>(), last_notes = Map<Letter, Note>()
  var chord = harmony.opening_chord, word = song.turns[0].choir.word
  for turn in song.turns {
    chord = harmony.next_chord(chord, word, turn.choir.word, turn.hour())
    word = turn.choir.word
    notes = notes_of(turn, chord)
    for note in notes { last_notes[note.letter] = note }
    echoes = turn.choir.echoes().map(echo => EchoNote {
      note: last_notes.get(echo.letter) else panic("only a letter that was sung can echo"),
      turns_left: echo.turns_left,
    })

    bars.push(Bar { notes, echoes, hour: turn.hour() })
  }

  bars
}

fn notes_of(turn: Turn, chord: Chord) -> List<Note> {
  Singer.all.map(singer => Note {
    singer,
    letter: turn.choir.letter(singer),
    pitch: chord[Int(singer)],
    breath: turn.choir.breath(singer),
  })
}
