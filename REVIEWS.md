# Reviews

## 2027-01-09, at 1f6217e

**No bug was found.**

### What was tried

All of it was on the built page in Chromium, with emulated touch.

- Random play in the eight chapters and 85 appendices, compared after every step with a separate
  model that reads the drawn letters and the claims' English. That took in 1,189 words with their
  forecasts, 326 aims, 469 retractions, 303 refused ones, Undo and reloads. Each game was then won
  by the hints, and its footnotes were read back. The page and the model never disagreed.
- 220 double clicks and double taps on Retract, at six sizes of window. Also double taps on a phone
  slowed twentyfold, held keys, and double clicks on a word where Retract or Undo is about to be.
- Retracting during the pause before publishing, in one of two tabs, with full storage, and among
  1,000 changes, which took 0.24 s.
- Ctrl+Z under a dialog, Back while "Start again" is asking, odd words, odd addresses, a save that
  was cut short, and the published page's print style.

### For the owner to decide

Each of these was seen, and the changes are all in Chapter V. README.md already tells of 1, 3, 4, 5
and 7, and of most of 6.

1. **Retract is often refused.** Write OWL at 8 Across and ROSE at 6 Down, and OWL "has to stay".
   That happened to 39% of the retractions in random play, which makes room and rewrites slots more
   than a person might. It also happens to the ticket's own player, who has written EEL back over
   OWL: EEL has to be retracted first. This is the question at the top of README.md.
2. **A slow double tap retracts two changes.** Write OWL at 8 Across, CAB at 1 Across and BILL at
   3 Across, and tap the first Retract twice on a phone 360 wide. With 0.45 s between the taps only
   OWL goes, and with 0.55 s CAB goes too. So it does after three mouse clicks 0.3 s apart. There's
   no Redo, so that could cost someone with slow hands a change.
3. **A save that can't be read loses every part's changes and stars, and nothing says so.** With
   the last nine characters cut off the save, the page opened at "0 changes". The old text is kept
   under another key, but the page offers no way back to it.
4. **At the plain address, a reload can open another puzzle.** Leave Chapter V open at `/`, make a
   change to Chapter I in a second tab, and reload the first. It shows Chapter I. Nothing is lost.
5. **Ctrl+Z on the published page takes back the win,** and its last change, without asking.
6. **Undo and retracting the last change differ when they leave a win,** though the ticket calls
   them the same. Win, go back to the desk, and write OWL at 8 Across. Retract publishes after the
   pause. Undo stays at the desk, or publishes at once if the page has been reloaded since OWL.
7. **A question mark can make a clean word look censored.** SLIT, pencilled at 3 Across, is drawn
   as S?IT.

There's also a blemish. From the hundredth change on, the note cuts off the first digit of a line's
number, so 102 reads as "02".
