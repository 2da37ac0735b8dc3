# Breath Under the Dome

A word game that turns into a piece of choral music. Four singers each hold one letter of a word as
a sustained note. Change one or two letters to make another word, before anyone runs out of breath,
while the letters that you left behind echo in the dome. All of the sound is synthesized in the page.

    stet run --watch    # serves it at http://127.0.0.1:8080
    stet test           # the tests of sound and layout need Chromium
    stet test --scripts # also plays the built site, and needs Python 3.10 or later
    stet prove
    stet release        # writes the site to site/dist, which works from any folder

It's written in Stet, whose pages are experimental. It has only been tried in Chromium.

## Playing

Type a word and press Enter, or pick a singer, a letter and Sing. The arrow keys move between the
singers, Backspace and Escape take letters back, and ? gives a hint. Beside the choir, the song is
written out as it grows. You can replay it from the start or from any turn, download its first ten
minutes as a WAV file, or copy a link that plays it. One download is recorded at a time, so Download
does nothing until the last is ready. Your songs, scores and records stay in the browser. One free
song is kept, so a new song asks before it replaces one, even one that has ended.

Letters run on from the Bass, or from a singer that you pick, to the Soprano, even over a full
draft. The letter after the Soprano's, or after a hint, starts a new word at the Bass.

If Tab has taken the focus to a button since you last typed a letter, Enter presses that button.
Otherwise it sings the word that you've started, whichever button was last clicked. A click that
takes the focus away from a button undoes the Tab, unless it's in a dialog.

In any window that's at least 568 by 320, or at least 320 by 568, the echoes, singers, advice,
goals, result, keys, top buttons and a link's buttons are all in view together. No text is under 10
pixels, and no key is under 24 by 32. Smaller windows may scroll. A short, wide window has the choir
beside the keys, and the written song below them.

Notices and toasts are clear of the keys, and in a small window they're at the top. There's sure to
be room for them only in the eight sizes that test/layout_with_notices.py lists. A small window shows just the
newest two toasts, or one along with a notice, and on an upright phone a toast takes the place of
the hour's banner.

## The rules

- A turn changes one or two letters, and makes one of the 2,409 listed words.
- A singer who changes has 3 units of breath. A held letter costs exactly one a turn, and a singer
  who has none left must change.
- A letter that leaves the word echoes, and nobody can sing it until it fades. The letters that are
  shown echoing are exactly those that are forbidden.
- The game ends only when no listed word can relieve the exhausted singers.

The brief left these open, and the owner has accepted them:

- **A letter is abandoned when nobody is singing it.** So TOOT to TOOL leaves no echo, nor does SALT
  to SLAT, and an echoing letter is never in the word.
- **The echoes can block every word while nobody is exhausted.** The brief doesn't let the game end
  there, so the choir holds its chord for a turn, at the usual cost. It's the only turn that changes
  no letter. Enter holds only if no other word has been typed, and refuses one as it always does.
- **A song lasts through a night.** Echoes last 3 turns at Vespers. Every 8 new words bring the next
  hour, with another musical mode and echoes that last a turn longer, up to 8 turns at Dawn.
- **A word may be sung again,** since refusing it could end a game that a listed word would save. It
  doesn't move the night on. The score counts the different words that you found without a hint.

The advice warns that a word would be the last if only held chords and the ending could follow it,
and hints take such a word to end the song too. If the choir must hold but can then go on, the
advice says so, with no warning. Either word is accepted.

## Anthems

Anthems opens a book of twelve. Each has an opening word, three goals to sing in order, and a par,
which is the fewest turns that it can take. The rules and the music are those of the free song, and
the goals, Turns and Par take the place of Found and Best.

- **Each keeps its own attempt and record,** and nothing done in one song changes another. A reload
  returns to the song that the tab was showing, and Back to the one that you left there, if the
  browser has kept that page or has the Navigation API. A new tab opens the one that you last chose
  in any tab, from the book or by a link's Sing on from here or Try this anthem. Neither a reload
  nor Back is a choice.
- **A goal counts only when it's next.** The third finishes the anthem, even if it ends the song,
  and you may sing on. A held chord is a turn.
- **The record** is the fewest turns of any finish that you sang without hints, and never gets
  worse.
- **Take back** clears the draft and undoes the latest turn, as far as the opening, even after a
  finish or an ending. Start again returns to the opening, and asks first as New song does.
- **A hint** comes within a second. Until the finish, it keeps par possible if it still is. Failing
  that, it begins a shortest way to the next goal, if there's one of up to four turns that doesn't
  end the song unfinished. Any other hint is the free song's, and there's none when the choir has to
  hold its chord. A hint marks the attempt until Start again, whatever is taken back, and a marked
  attempt's result adds "With hints." and sets no record. A hint after the finish marks it too, and
  the record that was already set stays.
- **A link** shows the anthem and any result, and offers the visitor their own attempt at it.
  Listening changes no attempt or record, and Start again isn't offered over a link.

The written song stars the goals, and they and Turns follow a replay. A click on Take back leaves the
focus where it was, so that an Enter too many can't undo a word. On a small phone, a notice or a
toast hides the night's progress and shrinks the singers, so that the goals stay in view. In a short
window that has the keys under the choir, the result takes the place of the hour's banner.

## Singing on from a link

A link whose song hasn't ended offers "Sing on from here". A free song's link becomes your free
song, and an anthem's becomes your attempt at that anthem. It's then saved as your songs are, whole
from its opening word, and a reload returns to it.

- **It goes on from exactly the word, breaths, echoes and hour at which the link stops,** however
  much of it you've listened to.
- **A song of yours that has a turn in it is replaced only after you've said yes,** to a question
  that names it, and no other song is touched. Declining changes nothing. A saved song that can't be
  read is replaced without a question.
- **The link's words don't count as found,** so they never raise Best. New words that you add do.
- **The link's turns set no record.** The attempt shows its result as usual, but can set a record
  only once Take back or Start again has returned it to the opening.
- **The attempt has the link's mark of hints,** in place of any that yours had.

## Several tabs, and saves that fail

- **Saving one song leaves every other song, every record and Best as any tab last saved them,**
  apart from this tab's own unsaved changes.
- **Turns that couldn't be saved stay in the tab,** and its next save that works includes them,
  whichever song that's in.
- **If another tab has saved that very song since, its version wins,** even if it only took a hint.
  An unsaved record or Best still stays, unless the saved one is better.
- **A tab that has been frozen reads your songs afresh before it changes one.** If the one that it's
  in has moved on, it shows that, and doesn't sing the word that you had typed.
- **A yes counts only for the song that you were asked about.** If its turns have changed since, the
  page asks again about the song as it is now, or goes ahead if it has no turn left. A hint, a new
  record or a change to another song doesn't count.

## What's proved

These hold for every song, including one that's read from storage or from a link. The proofs stop
short of the screen, the browser's storage and the speakers, as the last list here says.

**Turns**

- A word is accepted exactly when it's listed, changes one or two letters, has no echoing letter and
  relieves every exhausted singer. The one exception is the held chord, which is accepted exactly
  when no word is and everyone has breath.
- A song opens with full breath and no echoes. On each turn, a held letter costs exactly one unit and
  a changed one fills the breath, so nobody holds a letter through more than three turns.
- An abandoned letter echoes for as many turns as the hour gives, and can't be sung until it fades.
  Every other echo shortens by one turn. Only a letter from the last eight turns can echo.
- The list of echoes has just the forbidden letters, once each, with their true counts. Nobody is
  ever singing one of them, and no more than two have the same count.
- The hour moves on at every eighth different word after the opening, as far as Dawn, and the echoes
  grow with it from 3 turns to 8. Found counts those words, less any that are marked as hints.
- The game is over exactly when a singer is exhausted and no word can be sung. Until then there's
  always a turn to take.

**Typing, advice and hints**

- Straight after the Soprano's letter or a hint, four more letters make just that word. After you
  pick a singer, letters run on to the Soprano, and those before that singer stay as they were.
- The advice never objects to a word that would be accepted, or approves of one that wouldn't. It
  warns of a new word exactly when no other could follow it, even after held chords, and the reason
  that it picks for a refusal is true.
- The word that's chosen as a hint can be sung, and the free song has a hint whenever any word can
  be. That hint is never a last word if another would do. Saving a hint changes no turn, and forgets
  no earlier hint.

**Anthems**

- A goal is reached the first time that it's sung after the goal before it, and at no other turn.
- Taking back a turn gives exactly the song that there was before it, and so the same word, breaths,
  echoes, hour and goals. Take back works only in an anthem, and keeps the mark of hints.
- The book gives an attempt back just as it was put in, with its mark of hints. Putting it in changes
  no other anthem's attempt or record.
- A record never gets worse. Every better finish sets it, unless the attempt is marked as having
  hints or as coming from a link, and nothing else does. A link's mark stays until the attempt is
  back at its opening.

**Saving**

- An accepted word saves the song with just that one turn more, and a refused word saves nothing.
  A song is otherwise changed only by a hint, Take back, New song, Start again or Sing on from here.
  The page's only other saves are of Best, Mute and which song is open. Of what the tab has,
  saving an anthem changes neither the free song nor Best, saving the free song changes no anthem,
  and saving Best only raises it.
- New song, Start again and Sing on from here replace a song that has a turn in it only after you've
  said yes to a question about a song with just those turns.
- When a tab takes in what's stored, a song that another tab has saved since is the one that it
  gets. It keeps its unsaved turns in any other, and no saved or unsaved record or Best gets worse.
- A song that you take up is saved whole, and marked as coming from a link. A free song then has
  Found 0, and an anthem has the link's mark of hints.
- A song that's written as text, for saving or for a link, reads back as the same song. Any other
  text gives just the words that it spells, or no song.

**Music and crashes**

- The music has a bar for each turn, with that turn's letters, breaths, hour and echoes. A singer's
  pitch changes exactly when their letter does.
- Going from one bar to the next, the synthesizer starts a breath and a new voice for each singer
  whose note is new, and doesn't start or stop anyone else's.
- Reading a song, choosing the free song's hint, giving advice and composing the music never crash.

**Where the proofs stop.** All of this is only tested:

- **The screen.** What's drawn, and how a sentence is worded.
- **What each press does.** That keys reach the word that you're typing, that Enter offers that word
  in the song that's open, and that Hint shows the word that was chosen and marks it as a hint.
- **Storage.** That a save is really written, with its marks, to the right song, and is there after
  a reload. Found and the records rely on those marks. Also Best, and what a new song begins with.
  That a tab reads the storage truly, just before it saves and again after a yes.
- **Links.** That the song, anthem and mark of hints that are taken up are those in the address, and
  that the song of yours which is checked for turns is the one that would go.
- **The search.** That the pars are right, and that an anthem's hint comes, and leads where it
  should.
- **The sound.** Which bar is played and when, its timing and levels, and all that Web Audio does.
- **The word list.** "Listed" means whatever is read from words.txt.

## What's only tested

- All that the page shows and does: the letters, meters, echoes, keys, advice, written song, replay,
  saving, two tabs at once, and the layout from a small phone to a large screen. Generated games are
  compared with a plain model that works from the words alone, both in the rules and on the page.
- That hints earn no points and the best score never falls, through new songs, reloads, full storage
  and a record that another tab set.
- That every anthem can be finished in its par and no fewer, by two separate searches of every way.
  An anthem's hints are compared with plain searches, and timed in the built site, where the slowest
  took under a fifth of a second on a desktop processor (test/hinting.py).
- That any hint marks an attempt, that Take back restores the chord, and that nothing done in one
  song changes another, through reloads, links, two tabs at once and a tab that has been frozen.
- Which song a reload, a new tab and Back open (test/returning.py).
- That whichever saves fail, two tabs show and store what a plain model says.
- Which links offer Sing on from here, what its question says, and that it goes on from the link's
  last turn and touches no other song, even with a link of 1,500 turns (test/continuing.py).
- That the word, the breaths and up to sixteen echoes can really be seen, by their pixels, at Vespers
  and at Dawn in three sizes of window, and in high-contrast themes (test/seeing.py).
- That in eight sizes of window from 320 by 568 up, with a failed save, toasts, the hour's banner
  and an anthem's result, all that's needed for play is in view and uncovered, no text is under 10
  pixels or runs into other text, and no key is under 24 by 32. A link's three buttons are in
  view in those sizes too, with toasts. No real phone has been tried (test/layout_with_notices.py).
- That the same holds without notices and toasts, with touch or a mouse and its scrollbar, in six
  short windows (test/layout_in_short_windows.py) and in the smallest that each layout is used for
  (test/layout_at_thresholds.py). slow/sweeping.py, which is run by hand, tries several hundred sizes. All of
  this is with the fonts of one Linux machine, and the browser's usual size of type.
- What a player hears, measured on its way to the speakers: the chord and its changes, an echo, a
  replay, and that Mute silences everything within a quarter of a second (test/hearing.py).
- That the downloaded sound has the score's notes at their times, a breath for just the singers who
  change, no gap in a held chord, no swell where its passages are joined, and echoes that fade. A
  longer song is cut at ten minutes, before its last chord fades, and the page says so.
- The messages for a refused clipboard and a failed recording, and that the game goes on if the
  browser refuses any part of the sound (test/refusals.py).
- That each note is in its singer's compass and the hour's mode, and that the harmony is seldom
  harsh. The sound has been measured, but nobody has yet judged it by ear.

The word list was written by hand and wasn't checked against a dictionary, so it lacks some real
words. It's in site/src/rules/words.txt. A few tests count the words that fit, and may need new
numbers if it changes. A change can also spoil links and saved songs: those that have a word that
was removed, or a held chord that an added word would have spared. The page then says so, and keeps
the saved text in the browser under "dome.game.unread". A spoiled attempt at an anthem starts again,
with no copy kept, and its record stays. A new word can also lower a par, which the tests will
catch.

## The code

| In site/src | |
|-|-|
| rules/ | Words, turns, hours, songs, the half-typed word, hints, and the anthems with their book and their search. None of it knows about the page. promises.stet has the proofs that span many turns |
| music/ | Harmony and the score, which depend only on the words, and the synthesizer that sings them |
| game.stet, advice.stet | The game in progress, and the sentence under the choir |
| saves.stet | What's in storage, and what this tab couldn't save. rules/shelf.stet puts the two together |
| place.stet | Which song this tab is in |
| focus.stet | Whether Tab put the focus where it is, which Enter goes by |
| performance.stet, sharing.stet | What's seen and heard now, replays, links and downloads |
| views/, app.stet | The drawing, the layout and the keys |

The page keeps its own colors in a high-contrast theme, since the dome behind everything is dark.

It uses Stet's look, icons, dialogs, notices, toasts, tooltips and data table. It leaves
widgets/shortcuts, because the keys here are mostly letters being typed, and not commands to list in
a palette. It leaves extra/undo, because a song is already its own history, which outlasts a reload.
