// Looks for a way to sing an anthem's remaining goals in order, within a number of turns. It tries
// every way that the rules allow, and skips only those that can't get to a goal in time.
import ./song { Song }
import ./words { Word }

// A word's position in `words.listed`.
type WordIndex = Int

// `steps` has the fewest turns from each word to the goal, if there were no breaths or echoes.
data Leg { goal: WordIndex, steps: List<Int>, is_last: Bool }

pub type Route { neighbors: List<List<WordIndex>>, legs: List<Leg> }

pub fn Route.new(goals: [Word]) -> Route {
  neighbors = find_neighbors()
  legs = List.filled_by(goals.size, at => {
    goal = index_of(goals[at])
    Leg { goal, steps: steps_to(goal, neighbors), is_last: at == goals.size - 1 }
  })

  Route { neighbors, legs }
}

// The first word of a way to finish, if there is one.
pub fn Route.toward_finish(self, song: Song, turns: Int) -> Word? {
  @first_word(song, @legs, turns)
}

// The first word of a way to the next goal that doesn't end the song unfinished, if there is one.
pub fn Route.toward_next_goal(self, song: Song, turns: Int) -> Word? {
  @first_word(song, @legs[..1], turns)
}

fn Route.first_word(self, song: Song, legs: [Leg], turns: Int) -> Word? {
  var trial = copy song
  if not @extend(edit trial, index_of(song.latest().choir.word), legs, turns) { return none }
  trial.turns[song.turns.size].choir.word
}

// Sings on through these legs, or else returns false and leaves the song as it was. `index` is that
// of the song's latest word.
fn Route.extend(self, edit song: Song, index: WordIndex, legs: [Leg], turns: Int) -> Bool {
  leg = legs[0]
  time_allowed = time_for_first_leg(song, legs, turns) else return false
  for next in @turns_from(song, index) {
    if leg.steps[next] >= time_allowed or not song.sing(words.listed[next]) { continue }
    rest = if next == leg.goal { legs[1..] } else { legs }
    is_found = if rest.is_empty() {
      leg.is_last or song.latest().choir.can_go_on()
    } else {
      @extend(edit song, next, rest, turns - 1)
    }

    if is_found { return true }
    song.take_back()
  }

  false
}

// The words to try next, which is just the held chord if all of the others are blocked.
fn Route.turns_from(self, song: Song, index: WordIndex) -> List<WordIndex> {
  choir = song.latest().choir
  can_change = @neighbors[index].any(next => choir.refusal(words.listed[next]) is none)
  if can_change { @neighbors[index] } else { [index] }
}

// The turns that the later legs leave over, or none if a goal's letter will echo for too long.
fn time_for_first_leg(song: Song, legs: [Leg], turns: Int) -> Int? {
  choir = song.latest().choir
  var deadline = turns
  for at, leg in reverse legs {
    letters = words.listed[leg.goal].letters
    if letters.any(letter => choir.echo_turns(letter) >= deadline) { return none }
    if at > 0 { deadline -= leg.steps[legs[at - 1].goal] }
  }

  deadline
}

fn index_of(word: Word) -> WordIndex {
  words.listed.find(word) else panic("that word isn't listed")
}

// For each word, those that differ from it in one or two letters.
fn find_neighbors() -> List<List<WordIndex>> {
  var neighbors = List.filled(words.listed.size, List<WordIndex>())
  for index, word in words.listed {
    for earlier in 0..index {
      if word.distance(words.listed[earlier]) <= 2 {
        neighbors[index].push(earlier)
        neighbors[earlier].push(index)
      }
    }
  }

  neighbors
}

fn steps_to(goal: WordIndex, neighbors: [List<WordIndex>]) -> List<Int> {
  // No word that can reach the goal is this far from it.
  unreached = neighbors.size
  var steps = List.filled(neighbors.size, unreached), queue = Deque<WordIndex>()
  steps[goal] = 0
  queue.push_back(goal)
  while queue.pop_front() is some(index) {
    for next in neighbors[index] {
      if steps[next] == unreached {
        steps[next] = steps[index] + 1
        queue.push_back(next)
      }
    }
  }

  steps
}
