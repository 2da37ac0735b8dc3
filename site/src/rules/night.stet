// A song lasts through a night. Each new word moves the night on, and in each hour the dome holds
// an echo for one turn longer.
import ./choir { EchoLength }

pub const words_an_hour = 8

pub table Hour | title: Str | echo_length: EchoLength {
  vespers      | "Vespers"  | 3
  compline     | "Compline" | 4
  nocturn      | "Nocturn"  | 5
  matins       | "Matins"   | 6
  lauds        | "Lauds"    | 7
  dawn         | "Dawn"     | 8
}

// Dawn lasts for as long as the song does.
pub fn hour_after(new_words: Size) -> Hour {
  // These are the numbers that the rules give, so that a slip in the table above can't hide.
  claim Int(result) == min(new_words / 8, 5)
  claim result.echo_length == min(3 + new_words / 8, 8)

  Hour.all.get(new_words / words_an_hour) else :dawn
}

pub fn Hour.next(self) -> Hour? { Hour.all.get(Int(self) + 1) }

// How many new words have been sung when this hour begins.
pub fn Hour.start(self) -> Int {
  claim every new_words: Size {
    (new_words >= result) == (Int(hour_after(new_words)) >= Int(self))
  }

  Int(self) * words_an_hour
}
