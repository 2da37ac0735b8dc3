// Which song the player is in.
import ./rules/anthem { Anthem }

const key = "dome.anthem"

// This is none in the free song. Each tab has its own, and a new tab takes the last that was
// opened.
pub var anthem = Anthem.read(Storage.get(:session, key) else Storage.get(:local, key) else "")

pub fn go_to(chosen: Anthem?) { @anthem = chosen }

task keep_place {
  restart on @anthem

  remember("{@anthem?.number() else 0}")
}

// It's no loss of work if this fails, so the player isn't told.
pub fn remember(number: Str) {
  _ = Storage.set(:session, key, number)
  _ = Storage.set(:local, key, number)
}
