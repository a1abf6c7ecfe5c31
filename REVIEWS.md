# Reviews

## 2027-01-09, at 1f6217e

**No bug was found.**

### What was tried

All of it was on the built page in Chromium, with emulated touch.

- Random play in the eight chapters and 85 appendices, compared after every step with a separate
  model that reads the drawn letters and the claims' English. That took in 1,189 words with their
  forecasts, 326 aims, 469 retractions, 303 refused ones, Undo and reloads. Each game was then won
  by the hints, and its footnotes were read back. The page and the model never disagreed.
- 220 double clicks and double taps on Retract, at six sizes of window. Also double taps on a phone
  slowed twentyfold, held keys, and double clicks on a word where Retract or Undo is about to be.
- Retracting during the pause before publishing, in one of two tabs, with full storage, and among
  1,000 changes, which took 0.24 s.
- Ctrl+Z under a dialog, Back while "Start again" is asking, odd words, odd addresses, a save that
  was cut short, and the published page's print style.

### For the owner to decide

Each of these was seen, and the changes are all in Chapter V. README.md already tells of 1, 3, 4, 5
and 7, and of most of 6.

1. **Retract is often refused.** Write OWL at 8 Across and ROSE at 6 Down, and OWL "has to stay".
   That happened to 39% of the retractions in random play, which makes room and rewrites slots more
   than a person might. It also happens to the ticket's own player, who has written EEL back over
   OWL: EEL has to be retracted first. This is the question at the top of README.md.
2. **A slow double tap retracts two changes.** Write OWL at 8 Across, CAB at 1 Across and BILL at
   3 Across, and tap the first Retract twice on a phone 360 wide. With 0.45 s between the taps only
   OWL goes, and with 0.55 s CAB goes too. So it does after three mouse clicks 0.3 s apart. There's
   no Redo, so that could cost someone with slow hands a change.
3. **A save that can't be read loses every part's changes and stars, and nothing says so.** With
   the last nine characters cut off the save, the page opened at "0 changes". The old text is kept
   under another key, but the page offers no way back to it.
4. **At the plain address, a reload can open another puzzle.** Leave Chapter V open at `/`, make a
   change to Chapter I in a second tab, and reload the first. It shows Chapter I. Nothing is lost.
5. **Ctrl+Z on the published page takes back the win,** and its last change, without asking.
6. **Undo and retracting the last change differ when they leave a win,** though the ticket calls
   them the same. Win, go back to the desk, and write OWL at 8 Across. Retract publishes after the
   pause. Undo stays at the desk, or publishes at once if the page has been reloaded since OWL.
7. **A question mark can make a clean word look censored.** SLIT, pencilled at 3 Across, is drawn
   as S?IT.

There's also a blemish. From the hundredth change on, the note cuts off the first digit of a line's
number, so 102 reads as "02".

## 2027-01-09, a second review, at e606b29

**Six bugs were found,** all in how the page takes a press or shows the pencil. None loses saved
work, and no verdict, score or grid was wrong.

### What was tried

All of it was on the built page in Chromium. Touch was emulated, and the accessibility tree was read
in place of a screen reader.

- Scrolling by wheel, keys and finger, tablets, and windows as small as zooming makes them.
- About 5,800 random steps that mixed pointer, keys, taps and resizing, with each word that was
  written compared with its pencilling and forecast.
- Opening all 9,999 appendices in the page, and asking each for a hint. Each had a different grid
  of listed words and four false claims, and neither step took more than about a quarter of a second.
- A tab that comes back from the browser's history or from being frozen, blocked storage, a save
  with 3,000 appendices, dark mode, forced colours, and Ctrl+Z with Caps Lock or a Russian keyboard.

### Bugs, worst first

1. **After scrolling, the card says "This would win." while a click writes a word that doesn't.**
   - In Chapter I, write WHEEL at 3 Across and DEW at 1 Down. Press 1 Across and point at FETA. Turn
     the wheel one notch (120 pixels) without moving the mouse, which brings FIRE under it, and click.
   - FIRE should be pencilled and forecast before the click, since README.md says that pointing at a
     word pencils it.
   - FIRE's row was highlighted, but three seconds later the pencil, the forecast and "This would
     win." were still FETA's. The click wrote FIRE, which cost a footnote and didn't win. Moving the
     mouse by a pixel puts it right. The same happens when the arrow keys scroll the focused list.
2. **On a phone, the first tap under the published page misses, or presses the wrong button.**
   - On a touch screen 360 by 640, win Chapter V with CAB, BILL, EASEL and BLED. Wait for the page
     and its seal, swipe to the bottom, and tap "On to Chapter VI".
   - That should open Chapter VI.
   - It went back to Chapter V's desk. The published page was 45 pixels wider than the screen, and
     jumped by 80 as the finger landed. A reload of the published page did the same. At 390 by 664,
     390 by 844 and 412 by 780, the page jumped and the tap did nothing. With reduced motion, at 390
     by 664, the tap worked.
3. **On a tablet held sideways, the first tap moves the word away from the second.**
   - On a touch screen 1024 by 768, in Chapter VIII, tap 2 Across, and then tap ALL twice in one place.
   - That should write ALL, as README.md says, and as it does on a phone or an upright tablet.
   - The first tap moved the card up by 103 pixels. A second tap 0.7 s later pencilled AWL, and one
     0.2 s later did nothing. At 1024 by 690 it also happens in Chapter V, at 8 Across.
4. **In a window that's both short and narrow, the card shows no words.**
   - Make the window 480 by 240, as a 1920 by 1080 screen is at 400% zoom. In Chapter V, press 8 Across.
   - The player should be able to pick a word from the card. app.tests asks for three in view "at any
     size of window".
   - The whole list lay below the window, and neither the wheel nor the arrow keys brought it into
     view. Only a word that's already known can be typed. The list is also out of sight at 455 by 220,
     and on touch screens 540 by 320 and 360 by 330, which is half of a phone's split screen.
5. **At the end of making room, a screen reader is given one word, and Enter writes another.**
   - In Chapter I, at 1 Down, type EMU, press Enter and then Make room. Write BASE and AMBER by the
     keys. The card returns to 1 Down with EMU pencilled. Press Enter.
   - The active option should be EMU, which is the word that's highlighted and that Enter writes.
   - The field's active option was BAA, which was marked as selected, and EMU was marked as not
     selected. Enter wrote EMU.
6. **After a claim is pressed, pointing at the aim doesn't pencil it.**
   - In Chapter V, at 5 Across, make room for TEACHER and take the first word offered. Press a claim,
     and then move the mouse straight onto TEACHER's row from the side.
   - TEACHER should be pencilled again, with its forecast, as any word that's pointed at is.
   - Its row was highlighted, but there was no pencil and no forecast.

### For the owner to decide

These were seen too, and are besides the first review's seven.

1. **A hint disowns a right word that's written out of turn.** In Chapter V, write BILL at 3 Across
   and ask: "That is not how I remember it. Undo your last change." Undo it, write CAB at 1 Across
   and ask twice: "3 Across was BILL. I should have thought that was obvious." Starting with BILL
   wins in 4. In Chapters V to VIII, she disowns all 13 of her own later words that can be written
   first. Following the hints still wins, but a player may give up a good word.
2. **If the browser blocks storage, nothing says that progress isn't being kept.** With site data
   blocked, Chapter V was won and published, and a reload showed "0 changes". README.md tells of
   full storage, but not of this.
