# Breath Under the Dome

This is a word game that turns into a piece of choral music. Four singers each hold one letter of a
word as a sustained note. You change one or two letters to make another word, before anyone runs out
of breath, while the letters that you left behind echo in the dome. It's a web page, which
synthesizes all of its own sound and keeps your songs, scores and records in the browser.

## How to play

Run `stet run --watch`, open http://127.0.0.1:8080, and press Begin singing. The page is written in
Stet, whose pages are experimental, and it has only been tried in Chromium.

Your first song opens with SING. Type each of these words and press Enter. The breaths are those of
the Bass, Tenor, Alto and Soprano, and an echo's number says how many more turns it will last.

| You type | The choir sings | Breaths | Echoes      | What happened                              |
|----------|-----------------|---------|-------------|--------------------------------------------|
|          | SING            | 3 3 3 3 |             | Everyone begins with full breath.          |
| SONG     | SONG            | 2 3 2 2 | I3          | Only the Tenor changes and breathes.       |
| LONE     | LONE            | 3 2 1 3 | G3 I2 S3    | The Bass and the Soprano change.           |
| BONE     | BONE            | 3 1 0 2 | G2 I1 L3 S2 | The Alto has now run out of breath.        |
| CONE     | BONE            | 3 1 0 2 | G2 I1 L3 S2 | It's refused, since the Alto must change.  |
| BORE     | BORE            | 2 0 3 1 | G1 L2 N3 S1 | The Alto breathes, and the I has faded.    |

You can also pick a singer, a letter and Sing. If you're stuck, press Hint or the ? key.

The song is written out as it grows, and you can replay it from the start or from any turn, copy a
link that plays it, or download it. This open-ended game is the free song. Anthems opens a book of
twelve puzzles that have the same rules and music.

## The rules

1. **A held letter costs its singer exactly one unit of breath a turn.** A singer who changes has 3
   units again, and one who has none left must change.
2. **The letters that are shown echoing are exactly those that are forbidden.** A letter echoes once
   nobody is singing it, and can't be sung until it fades. So TOOT to TOOL leaves no echo, nor does
   SALT to SLAT, and an echoing letter is never in the word.
3. **The game ends only when no listed word can relieve the exhausted singers.**
4. **A turn changes one or two letters,** and makes one of the 2,409 listed words.
5. **The choir holds its chord if the echoes block every word while nobody is exhausted.** That's a
   turn, at the usual cost, and the only one that changes no letter.
6. **A song lasts through a night.** Echoes last 3 turns at Vespers. Every 8 new words bring the
   next hour, with another musical mode and echoes that last a turn longer, up to 8 turns at Dawn.
7. **A word may be sung again,** but it doesn't move the night on.
8. **Found counts the different words that you found without a hint,** and Best is the highest that
   it has been.
9. **The advice warns of a last word,** which is one that only held chords and the ending could
   follow. Hints take such a word to end the song too. If the choir must hold but can then go on,
   the advice says so, with no warning. Either word is accepted.

### Anthems

Each anthem has an opening word, three goals to sing in order, and a par, which is the fewest turns
that it can take. The goals, Turns and Par take the place of Found and Best. The written song stars
the goals, and they and Turns follow a replay.

- **A goal counts only when it's next.** The third finishes the anthem, even if it ends the song,
  and you may sing on.
- **The record** is the fewest turns of any finish that you sang without hints, and never gets
  worse.
- **Take back** clears what you've typed and undoes the latest turn, as far as the opening, even
  after a finish or an ending. Start again returns to the opening.
- **A hint** comes within a second. Until the finish, it keeps par possible if it still is. Failing
  that, it begins a shortest way to the next goal, if there's one of up to four turns that doesn't
  end the song unfinished. Any other hint is the free song's, and there's none when the choir has to
  hold its chord.
- **A hint marks the attempt until Start again,** whatever is taken back. A marked attempt's result
  adds "With hints." and sets no record. A hint after the finish marks it too, and the record that
  was already set stays.

### Links and downloads

- **Listening to a link changes none of your songs or records.** An anthem's link shows the anthem
  and any result, and offers you your own attempt at it. Start again isn't offered over a link.
- **Sing on from here** is offered if the link's song hasn't ended. That song becomes your free song
  or your attempt at that anthem, and is saved whole from its opening word. It goes on from exactly
  the word, breaths, echoes and hour at which the link stops, however much of it you've heard.
- **A link's words don't count as found,** so they never raise Best. New words that you add do.
- **A link's turns set no record.** The attempt shows its result as usual, but can set a record only
  once Take back or Start again has returned it to the opening. It has the link's mark of hints, in
  place of any that yours had.
- **A download is a WAV file of the first ten minutes.** A longer song is cut there, before its last
  chord fades, and the page says so. One is recorded at a time, so Download does nothing until the
  last is ready. A long download can take over a minute, and shows no progress.

### Keys

- The arrow keys move between the singers, and Backspace and Escape take letters back.
- Letters run on from the Bass, or from a singer that you pick, to the Soprano, even over a word
  that you've typed. The letter after the Soprano's, or after a hint, starts a new word at the Bass.
- If Tab has taken the focus to a button since you last typed a letter, Enter presses that button.
  Otherwise it sings the word that you've started, whichever button was last clicked. A click that
  takes the focus away from a button undoes the Tab, unless it's in a dialog.
- When the choir has to hold, Enter does that only if no other word has been typed. It refuses
  another word as it always does.
- A click on Take back leaves the focus where it was, so that an Enter too many can't undo a word.

### Windows

- In any window that's at least 568 by 320, or at least 320 by 568, the echoes, singers, advice,
  goals, result, keys, top buttons and a link's buttons are all in view together. No text is under
  10 pixels, and no key is under 24 by 32. Smaller windows may scroll.
- A short, wide window has the choir beside the keys, and the written song below them. In a short
  window that has the keys under the choir, an anthem's result takes the place of the hour's banner.
- Notices and toasts are clear of the keys, but there's sure to be room for them only in the eight
  sizes that test/layout_with_notices.py lists. A small window has them at the top, and shows just
  the newest two toasts, or one along with a notice.
- On an upright phone, a toast takes the place of the hour's banner. On a small phone, a notice or a
  toast hides the night's progress and shrinks the singers, so that an anthem's goals stay in view.
- The page keeps its own colors in a high-contrast theme, since the dome behind everything is dark.

### Saving and tabs

- **One free song is kept, and one attempt and record for each anthem.** Nothing done in one song
  changes another. Saving one leaves every other song, every record and Best as any tab last saved
  them, apart from this tab's own unsaved changes.
- **A song that has a turn in it is replaced only after you've said yes,** even if it has ended. New
  song, Start again and Sing on from here all ask, and the last names the song that would go.
  Declining changes nothing. A saved song that can't be read is replaced without a question.
- **A yes counts only for the song that you were asked about.** If its turns have changed since, the
  page asks again about the song as it is now, or goes ahead if it has no turn left. A hint, a new
  record or a change to another song doesn't count.
- **A reload returns to the song that the tab was showing,** and Back to the one that you left
  there, if the browser has kept that page or has the Navigation API. A new tab opens the one that
  you last chose in any tab, from the book or by a link's Sing on from here or Try this anthem.
  Neither a reload nor Back is a choice.
- **Another tab's turn in your song clears what you've typed.** So does its hint in the free song,
  but not in an anthem. A tab that has been frozen reads your songs afresh before it changes one. If
  the one that it's in has moved on, it shows that, and doesn't sing the word that you had typed.
- **Turns that couldn't be saved stay in the tab,** and its next save that works includes them,
  whichever song that's in. But if another tab has saved that very song since, its version wins,
  even if it only took a hint. An unsaved record or Best stays, unless the saved one is better.

### The word list

The list is in site/src/rules/words.txt. It was written by hand and wasn't checked against a
dictionary, so it lacks some real words.

A change to it spoils the links and saved songs that have a word that was removed, or a held chord
that an added word would have spared. The page then says so, and keeps a free song's text in the
browser under "dome.game.unread". A spoiled attempt at an anthem starts again, with no copy kept,
and its record stays. A new word can also lower a par, which the tests will catch, and a few tests
that count the words that fit may need new numbers.

## What's proved

`stet prove` shows that these hold for every song, including one that's read from storage or from a
link. The proofs stop short of the screen, the browser's storage and the speakers, and "listed"
means whatever is read from words.txt.

**Turns**

- A word is accepted exactly when it's listed, changes one or two letters, has no echoing letter and
  relieves every exhausted singer. The one exception is the held chord, which is accepted exactly
  when no word is and everyone has breath.
- A song opens with full breath and no echoes. On each turn, a held letter costs exactly one unit and
  a changed one fills the breath, so nobody holds a letter through more than three turns.
- An abandoned letter echoes for as many turns as the hour gives, and can't be sung until it fades.
  Every other echo shortens by one turn. Only a letter from the last eight turns can echo.
- The list of echoes has just the forbidden letters, once each, with their true counts. Nobody is
  ever singing one of them, and no more than two have the same count.
- The hour moves on at every eighth different word after the opening, as far as Dawn, and the echoes
  grow with it from 3 turns to 8. Found counts those words, less any that a hint or a link gave.
- The game is over exactly when a singer is exhausted and no word can be sung. Until then there's
  always a turn to take.

**Typing, advice and hints**

- Straight after the Soprano's letter or a hint, four more letters make just that word. After you
  pick a singer, letters run on to the Soprano, and those before that singer stay as they were.
- The advice never objects to a word that would be accepted, or approves of one that wouldn't. It
  warns of a new word exactly when no other could follow it, even after held chords, and the reason
  that it picks for a refusal is true.
- The word that's chosen as a hint can be sung, and the free song has a hint whenever any word can
  be. That hint is never a last word if another would do. Saving a hint changes no turn, and forgets
  no earlier hint.

**Anthems**

- A goal is reached the first time that it's sung after the goal before it, and at no other turn.
- Taking back a turn gives exactly the song that there was before it, and so the same word, breaths,
  echoes, hour and goals. Take back works only in an anthem, and keeps the mark of hints.
- The book gives an attempt back just as it was put in, with its marks of hints and of a link.
  Putting it in changes no other anthem's attempt or record.
- A record never gets worse. Every better finish sets it, unless the attempt is marked as having
  hints or as coming from a link, and nothing else does. A link's mark stays until the attempt is
  back at its opening.

**Saving**

- An accepted word saves the song with just that one turn more, and a refused word saves nothing.
  A song is otherwise changed only by a hint, Take back, New song, Start again or Sing on from here.
  The page's only other saves are of Best, Mute and which song is open. Of what the tab has,
  saving an anthem changes neither the free song nor Best, saving the free song changes no anthem,
  and saving Best only raises it.
- New song, Start again and Sing on from here replace a song that has a turn in it only after you've
  said yes to a question about a song with just those turns.
- When a tab takes in what's stored, a song that another tab has saved since is the one that it
  gets. It keeps its unsaved turns in any other, and no saved or unsaved record or Best gets worse.
- A song that you take up is saved whole, and marked as coming from a link. A free song then has
  Found 0, and an anthem has the link's mark of hints.
- A song that's written as text, for saving or for a link, reads back as the same song. Any other
  text gives just the words that it spells, or no song.

**Music and crashes**

- The music has a bar for each turn, with that turn's letters, breaths, hour and echoes. A singer's
  pitch changes exactly when their letter does.
- Going from one bar to the next, the synthesizer starts a breath and a new voice for each singer
  whose note is new, and doesn't start or stop anyone else's.
- Reading a song, choosing the free song's hint, giving advice and composing the music never crash.

## What's only tested

`stet test` runs the tests, of which those of sound and layout need Chromium. With `--scripts`, it
also plays the built site by the scripts in test/, which need Python 3.10 or later.

- **The screen and the keys.** What's drawn and how it's worded are only tested. So is that keys
  reach the word that you're typing, that Enter offers it in the song that's open, and that Hint
  shows and marks the word that was chosen. Generated games are compared with a plain model.
- **Storage.** A save is really written, with its marks, to the right song, and is there after a
  reload. Found and the records rely on those marks. A new song begins as it should, hints earn no
  points, and Best never falls.
- **Tabs.** A tab reads the storage truly, just before it saves and again after a yes. Whichever
  saves fail, two tabs show and store what a plain model says, and nothing done in one song changes
  another. A reload, a new tab and Back open the right song (test/returning.py).
- **Links.** The song, anthem and mark of hints that are taken up are those in the address, and the
  song that you're asked about is the one that would go. The right links offer Sing on from here,
  which works even after 1,500 turns (test/continuing.py).
- **Anthems.** Two separate searches confirm each par. Any hint marks an attempt, and Take back
  restores the chord. Hints are compared with plain searches, and the slowest took under a fifth of
  a second on a desktop processor (test/hinting.py).
- **What can be seen.** The word, the breaths and up to sixteen echoes are found by their pixels, at
  Vespers and at Dawn in three sizes of window, and in high-contrast themes (test/seeing.py).
- **The layout.** The rules for windows hold, and no text runs into other text, in eight sizes with
  notices and toasts. Without those, they're measured with touch and with a mouse, in six short
  windows and in the smallest of each layout (test/layout_*.py). slow/sweeping.py, which is run by
  hand, tries several hundred sizes. All of this is with one Linux machine's fonts and the browser's
  usual size of type, and no real phone has been tried.
- **The sound.** Which bar is played and when, its levels, and all that Web Audio does are only
  tested. Chords, an echo and a replay are measured on their way to the speakers, and Mute silences
  them within a quarter of a second (test/hearing.py). Each note is in its singer's compass and the
  hour's mode, and the harmony is seldom harsh. Nobody has yet judged it by ear.
- **Downloads.** The file has the score's notes at their times, a breath for just the singers who
  change, no gap in a held chord, no swell at its joins, and echoes that fade. It's cut at ten
  minutes, and only one is recorded at a time (test/downloading.py).
- **Refusals.** The page says so if the browser refuses the clipboard or a recording, and the game
  goes on if it refuses any part of the sound (test/refusals.py).

## The code

`stet release` writes the site to site/dist, which works from any folder.

| In site/src | What it holds |
|-|-|
| rules/ | The rules, which know nothing of the page. piece.stet has what differs between the free song and an anthem, and promises.stet has the proofs that span many turns |
| music/ | Harmony and the score, which depend only on the words, and the synthesizer that sings them |
| game.stet, advice.stet | The game in progress, and the sentence under the choir |
| saves.stet | What's in storage, and what this tab couldn't save. rules/shelf.stet puts the two together |
| place.stet | Which song this tab is in |
| replacing.stet | The questions that come before a song is thrown away |
| performance.stet | What's seen and heard now, and replays |
| link.stet, sharing.stet | The form of a link, and the buttons that copy one or download the song |
| focus.stet | Whether Tab put the focus where it is, which Enter goes by |
| views/, app.stet | The drawing, the layout and the keys. The top of site/style.css lists the layouts |

A module's tests are beside it, and those that span several are named for their subject.

The page uses Stet's look, icons, dialogs, notices, toasts, tooltips and data table. It leaves
widgets/shortcuts, because the keys here are mostly letters being typed, and not commands to list in
a palette. It leaves extra/undo, because a song is already its own history, which outlasts a reload.
