# Reviews

Every bug below has since been fixed, and the owner has settled the other points, except that a long
download shows no progress. README.md says what holds today.

## 2027-01-09, at eb10fee

I played the built site in Chromium. About 1,000 random steps (words, hints, Take back, new songs,
the book, reloads, and links taken up or declined) agreed with a separate model on the words,
breaths, echoes, scores, results and records. Nearly 200 anthem hints, in songs of up to 1,500
turns, agreed with the plain search in test/hinting.py, and each took under 0.3 s. I also tried
damaged and odd links, spoiled saves, blocked storage, two tabs, Back, a held Enter, where a second
click would land, downloads, and small windows. I found nothing wrong in the rules of a turn. I
didn't listen to the sound or try a real phone.

### Bugs, worst first

1. **A yes to replacing one song throws away another.**
   - Input: sing RING in the free song. Open `?song=SING-SONG-LONE`, press "Sing on from here", and
     leave the question open. In a second tab, start a new song and sing ten turns. Go back to the
     first tab, whose question still says "Yours is at RING after 1 turn", and press "Replace it".
   - Right answer: the ten-turn song stays until the player says yes to a question about it. The
     ticket asks the page to "say which song would go", and README.md says that a song is replaced
     only after a yes "to a question that names it".
   - What it did: it replaced the ten-turn song, which no question had named, and kept no copy. New
     song's question, left open in the same way, also throws away the other tab's newer song,
     though that question names no word.

2. **On a small phone held sideways, a link's buttons don't fit, and New song is cut off.**
   - Input: at 568x320, which is the ticket's 320x568 phone turned on its side, open
     `?anthem=2&hints=1&song=` followed by `FINISHED_NIGHT` from test/songs.py.
   - Right answer: "On phones, all of a link's buttons are in view with no scrolling" (the ticket).
   - What it did: the three buttons ran from 302 to 344 pixels down, so the page scrolled by 24 and
     cut off the top row. In the free song too, New song runs 8 pixels off the right edge. At
     320x454, which is about what a browser's bars leave of 320x568, the same link's buttons are
     wholly below the window until it scrolls. 640x360 and 667x331 are fine.

3. **A reload or a new tab can open the wrong song.** No song is lost.
   - Input: open anthem 1 and sing SAIL. In the same tab, open `?song=SING-SONG-LONE` and press
     "Sing on from here". Press the browser's Back, which shows anthem 1, sing WAIT, and reload.
   - Right answer: anthem 1 at WAIT, since "a reload returns to the song that the tab was in"
     (README.md).
   - What it did: it opened the free song at LONE.
   - Likewise, with two tabs in the free song, pick anthem 1 from the book in one, and then "Free
     song" in the other. A new tab should open "the one that was last opened", and opens anthem 1.

### For the owner to decide

- **Passing a free song back and forth wipes Found each time.** I found three words, opened a link
  to that same song with one more word, and took it up. Found went from 3 to 0, and Best stayed 3.
  README.md already asks about this, and it's the ticket's main use.
- **A saved song that can't be read is replaced by a link with no question and no message.** With
  SING-RING-QQQQ stored, as if a word had left the list, "Sing on from here" took its place in
  silence, and did the same to a spoiled attempt at an anthem. README.md says that the page "says
  so". The free song's text is kept under "dome.game.unread". Only a change to the word list would
  bring a player here.
- **The longest download took 77 seconds here,** for the first ten minutes of a 1,500-turn song,
  and nothing shows how far it has got. A song of two turns took about one second.

## 2027-01-09, a second look, at daf017f

The code is as it was above, so those bugs stand. I played the built site in Chromium where that
review hadn't: storage that fills and then has room again, a 190-turn replay in real time, sound
that's suspended for a minute, Mute across Back, playing during a download, touch, the focus around
replays and dialogs, 37 more sizes of window, and larger type. I timed a hint after each of the 720
first words of anthems 7 to 12, and the slowest took 0.1 s. A turn took 0.25 s in a song of 1,500.
The sound kept time, and didn't clip where I measured it. I didn't listen to it or try a real phone.

### Bug

1. **After one failed save, a tab wipes the records and songs that another tab has saved since.**
   - Input: in tab A, open anthem 2 and sing RING. Fill the site's storage (I used other keys, as
     another page on the same host might), and sing RANG, which the page says it couldn't save. Free
     the storage. In tab B, open anthem 1 and sing SAIL, SAFE, WAVE, CAME, HOME, which saves a
     record of 5. Go back to tab A, and sing BANK.
   - Right answer: anthem 1 keeps its attempt and its record, as it does if no save has failed.
     README.md says that a record "never gets worse", and that "nothing done in one song changes
     another". Tab A's notice was only about its own changes.
   - What it did: anthem 1 went back to SHIP with no record, in tab B at once and after a reload,
     with no message and no copy kept.
   - The free song goes the same way. Sing LINE in tab A, and LONE while the storage is full. Free
     it, and sing ten more turns in tab B. Tab A still shows LONE, and singing LORE there replaced
     the 11-turn song with one of 3 turns, with no question.

### For the owner to decide

- **A word that's certain to end the song can be approved of.** After SING, SILO, KILO, OILY, IDLY,
  type IFFY. The advice is "IFFY fits, and leaves 0 words to go on with", and not the warning that a
  last word gets. The only turn after it is Hold, which ends the song, and the free song has no Take
  back. EDDY, EDGY or IDEA would have gone on. README.md's "It warns of any change that would end
  the song" looks just one turn ahead. It's rare: a model that sought out tight spots had such a
  choice in 38 of about 74,000 positions, and its hint never picked the fatal word.
- **The dome's echoes are tiny in a short window of middling width,** such as a small tablet held
  sideways. In anthem 1 after SAIL, their counts are 7 pixels at 800x600 and 1024x600, and 5 at
  960x545, where the tested sizes keep all text to 10 or more. The keys still show the counts.
- **A few other untested sizes cut off a control.** At 640x384 and 640x400, New song runs 6 pixels
  off the right edge, as in bug 2 above. At 1093x500, the bottom row of keys needs scrolling.
- **Download does nothing while another song is being recorded.** I began a download of the free
  song, opened anthem 1 and pressed Download. The button was marked busy and "Recording the song…"
  was still showing, but only the free song's file came.
