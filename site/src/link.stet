// Reads and writes the link that plays a song, as in "?anthem=2&hints=1&song=SING-WING".
import browser
import router
import ./rules/anthem { Anthem }
import ./rules/piece { Piece }
import ./rules/song { Song }

live words = router.query("song")
live number = router.query("anthem")
live is_present = @words is not none or @number is not none

// What's in the page's own address. It's none if there's no link there, or a damaged one.
pub live piece = read(@number, @words else "", router.query("hints") is not none)
pub live is_broken = @is_present and @piece is none

fn read(anthem_number: Text?, sung: Str, is_hinted: Bool) -> Piece? {
  anthem = if anthem_number is some(text) { some(try Anthem.read(text)) } else { none }
  Piece.from_link(anthem, try Song.read(sung), is_hinted)
}

pub fn write(shared: Piece) -> Text {
  // The words come last, so that a link that's cut short can't lose its mark of hints.
  anthem = match shared.as_attempt() {
    none => ""
    some(attempt) =>
      "anthem={attempt.anthem.number()}&{if attempt.is_hinted() { "hints=1&" } else { "" }}"
  }

  "{window.location.origin}{window.location.pathname}?{anthem}song={shared.song().text()}"
}

// Takes any link out of the page's address.
pub fn leave() {
  if @is_present { router.replace("?") }
}
