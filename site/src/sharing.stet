// Ways to take a song away: as a sound file, or as a link.
import browser
import widgets/toasts
import ./music/recording
import ./performance

pub action copy_link() {
  skip if running

  // The words come last, so that a link that's cut short can't lose its mark of hints.
  anthem = match performance.attempt {
    none => ""
    some(attempt) =>
      "anthem={attempt.anthem.number()}&{if attempt.is_hinted() { "hints=1&" } else { "" }}"
  }

  link = "{window.location.origin}{window.location.pathname}?{anthem}song={performance.song.text()}"
  if await Clipboard.write(link) {
    toasts.show("Copied a link that plays this song.", kind: :success)
  } else {
    toasts.show("This browser wouldn't copy the link.", kind: :error)
  }
}

pub action download() {
  skip if running

  bars = copy performance.bars
  turns = performance.song.turns
  name = "{turns[0].choir.word.text()} to {turns[turns.size - 1].choir.word.text()}.wav"
  toasts.show("Recording the song…")
  sound = await recording.record(bars) catch _ {
    return toasts.show("This browser couldn't record the song.", kind: :error)
  }

  Files.download(File([Uint8Array(sound)], name, type: "audio/wav"))
  if bars.size > recording.most_bars { toasts.show("The recording has the first ten minutes.") }
}
