// Ways to take a song away: as a sound file, or as a link.
import browser
import widgets/toasts
import ./link
import ./music/recording
import ./performance

pub action copy_link() {
  skip if running

  if await Clipboard.write(link.write(performance.piece)) {
    toasts.show("Copied a link that plays this song.", kind: :success)
  } else {
    toasts.show("This browser wouldn't copy the link.", kind: :error)
  }
}

pub action download() {
  skip if running

  bars = copy performance.bars
  turns = performance.song.turns
  name = "{turns[0].choir.word.text()} to {turns[turns.size - 1].choir.word.text()}.wav"
  toasts.show("Recording the song…")
  sound = await recording.record(bars) catch _ {
    return toasts.show("This browser couldn't record the song.", kind: :error)
  }

  Files.download(File([Uint8Array(sound)], name, type: "audio/wav"))
  if bars.size > recording.most_bars { toasts.show("The recording has the first ten minutes.") }
}
