# Breath Under the Dome

A word game that turns into a piece of choral music. Four singers each hold one letter of a word as
a sustained note. Change one or two letters to make another word, before anyone runs out of breath,
while the letters that you left behind echo in the dome. All of the sound is synthesized in the page.

    stet run --watch    # serves it at http://127.0.0.1:8080
    stet test           # the tests of sound and layout need Chromium
    stet prove
    stet release        # writes the site to site/dist, which works from any folder

It's written in Stet, whose pages are experimental. It has only been tried in Chromium.

## Playing

Type a word and press Enter, or pick a singer, a letter and Sing. The arrow keys move between the
singers, Backspace and Escape take letters back, and ? gives a hint. Beside the choir, the song is
written out as it grows. You can replay it from the start or from any turn, download its first ten
minutes as a WAV file, or copy a link that plays it. The game and your best score stay in the browser.

## The rules

- A turn changes one or two letters, and makes one of the 2,387 listed words.
- A singer who changes has 3 units of breath. A held letter costs exactly one a turn, and a singer
  who has none left must change.
- A letter that leaves the word echoes, and nobody can sing it until it fades. The letters that are
  shown echoing are exactly those that are forbidden.
- The game ends only when no listed word can relieve the exhausted singers.

The brief left these open:

- **A letter is abandoned when nobody is singing it.** So TOOT to TOOL leaves no echo, nor does SALT
  to SLAT, and an echoing letter is never in the word.
- **The echoes can block every word while nobody is exhausted.** The brief doesn't let the game end
  there, so the choir holds its chord for a turn, at the usual cost. It's the only turn that changes
  no letter.
- **A song lasts through a night.** Echoes last 3 turns at Vespers. Every 8 new words bring the next
  hour, with another musical mode and echoes that last a turn longer, up to 8 turns at Dawn.
- **A word may be sung again,** since refusing it could end a game that a listed word would save. It
  doesn't move the night on. The score counts the different words that were found without a hint.

## What's proved

These hold for every game, including one that's read from storage or from a link.

- A word is accepted exactly when it's listed, changes one or two letters, has no echoing letter and
  relieves every exhausted singer. The one exception is the held chord, which is accepted exactly
  when no word is and everyone has breath. A refused word leaves the song as it was.
- On each turn, a held letter costs exactly one unit and a changed one fills the breath. An abandoned
  letter echoes for that hour's length, and every other echo shortens by one turn.
- The list of echoes that the dome is given has just the forbidden letters, with their true counts.
  Nobody is ever singing one of them.
- The game is over exactly when a singer is exhausted and no word can be sung. Until then there's
  always a turn to take.
- A hint is a legal word, and there is one whenever any word is legal.
- When the next chord is chosen, a singer's pitch changes exactly if their letter does. Stringing
  the chords into a score is only tested.

## What's only tested

- Which hour it is, the score, and that a fair song reads back from its link. Random games are also
  compared with a plain model that works out breaths and echoes from the words alone.
- All that the page shows and does: the letters, meters, echoes, keys, advice, written song, replay,
  saving, two tabs at once, and the layout from a small phone to a large screen.
- That the harmony is seldom harsh, and that the downloaded sound has the score's notes at their
  times. The sound has been measured, but nobody has yet judged it by ear.

The word list was written by hand and wasn't checked against a dictionary, so it lacks some real
words. It's in site/src/rules/words.txt. A few tests count the words that fit, and may need new
numbers if it changes.

## The code

| In site/src | |
|-|-|
| rules/ | Words, turns, hours, songs, the half-typed word and hints. None of it knows about the page |
| music/ | Harmony and the score, which depend only on the words, and the synthesizer that sings them |
| game.stet, advice.stet | The game in progress, and the sentence under the choir |
| performance.stet, sharing.stet | What's seen and heard now, replays, links and downloads |
| views/, app.stet | The drawing, the layout and the keys |

It uses Stet's look, icons, dialogs, toasts and tooltips. It leaves widgets/shortcuts, because the
keys here are mostly letters being typed, and not commands to list in a palette.
