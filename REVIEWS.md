# Reviews

## 2027-01-09, after "Everybody in"

### Bugs, worst first

**1. A replaced brood is lost after 200 changes, though the page promised that Undo would bring it back.**

- **Input.** In First light, set Pip to swim 3 bars. Choose Broods, One egg, and "Open it". Click 200 cells in the note grid, in the same tab and without reloading. Press Undo until it's disabled.
- **The right answer.** The changed First light comes back. The question said "Undo brings yours back until you leave the page or make a change in another tab", and neither happened. Nothing on the page or in README.md gives Undo a limit. Every note is a change, so writing parts for a new brood can take that many.
- **What it did.** Undo stopped at One egg, with no warning, and the earlier brood was nowhere in the browser's storage. After 199 clicks it does come back.

**2. The tempo control can show a tempo that isn't the one being played.**

- **Input.** Play First light, and click the tempo slider at 150. With the mouse, drag its thumb away and back to 150, and let go. Press Ctrl+Z.
- **The right answer.** The slider and its label go back to 112 bpm, as the song does.
- **What it did.** The song was played and saved at 112, while the slider and its label stayed at "150 bpm". One press of the right arrow then took the song from 112 to 151.

### For the owner to decide

README.md gives each of these, so they aren't counted as bugs.

- **In some ready-made broods, "Everybody in" almost never brings everybody in.** It leaves out those that are due to rest, as SPEC.md requires, though the ticket asks for every duckling. As they come, somebody rests in every bar of Round the pond after bar 4, and in all but 8 of those bars in Night tide. In bar 7 of Night tide the button is disabled while some are at home, and nothing says why. Should a press cut rests short, or wait for a bar that suits everyone?
- **A press can end an endless song.** Pressed before playing Round the pond, it makes the music stall after bar 4. The page says so only afterwards, whereas it warns beforehand of a suggestion that would. Undo mends it.
- **A replaced brood is gone after a reload.** The question does warn of that.
- **A stall after bar 471 may get no suggestion.** One brood got just "The music stalls after bar 478.", with no boost and no reason. Only two bars are lost.

### What was tried, and found right

All of it was on the built page, in Chromium.

- About 400 random broods were compared with a model written separately in Python, with boosts near bars 1, 240 and 480. That covered the strip, the verdict, the suggestion and taking it, shuffled lanes, and about 380 presses of E, with their boosts, messages and Undo.
- The ticket's cases 1, 2, 5, 6, 7 and 8 gave its boosts and sentences. E was pressed with the focus on each kind of control, and behind both dialogs. The layout was looked at 1366 and 390 wide.
- The beat stayed even in real time at 160 bpm, with seven hums brought in just before their notes, by a press or a change of rule, and by a press in a loop. It did in three runs on a page slowed three times, too.
- Two tabs, a reload, twelve kinds of impossible link, typed and dragged passages, and a brood with all 3,840 boosts. Its 160-bar download took 7 seconds, had the right length, and didn't clip.

Nobody listened to the sound, and no other browser or real phone was tried.
