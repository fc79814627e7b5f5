# Reviews

## 2027-01-09, after "Everybody in"

### Bugs, worst first

**1. A replaced brood is lost after 200 changes, though the page promised that Undo would bring it back.**

- **Input.** In First light, set Pip to swim 3 bars. Choose Broods, One egg, and "Open it". Click 200 cells in the note grid, in the same tab and without reloading. Press Undo until it's disabled.
- **The right answer.** The changed First light comes back. The question said "Undo brings yours back until you leave the page or make a change in another tab", and neither happened. Nothing on the page or in README.md gives Undo a limit. Every note is a change, so writing parts for a new brood can take that many.
- **What it did.** Undo stopped at One egg, with no warning, and the earlier brood was nowhere in the browser's storage. After 199 clicks it does come back.

**2. The tempo control can show a tempo that isn't the one being played.**

- **Input.** Play First light, and click the tempo slider at 150. With the mouse, drag its thumb away and back to 150, and let go. Press Ctrl+Z.
- **The right answer.** The slider and its label go back to 112 bpm, as the song does.
- **What it did.** The song was played and saved at 112, while the slider and its label stayed at "150 bpm". One press of the right arrow then took the song from 112 to 151.

### For the owner to decide

README.md gives each of these, so they aren't counted as bugs.

- **In some ready-made broods, "Everybody in" almost never brings everybody in.** It leaves out those that are due to rest, as SPEC.md requires, though the ticket asks for every duckling. As they come, somebody rests in every bar of Round the pond after bar 4, and in all but 8 of those bars in Night tide. In bar 7 of Night tide the button is disabled while some are at home, and nothing says why. Should a press cut rests short, or wait for a bar that suits everyone?
- **A press can end an endless song.** Pressed before playing Round the pond, it makes the music stall after bar 4. The page says so only afterwards, whereas it warns beforehand of a suggestion that would. Undo mends it.
- **A replaced brood is gone after a reload.** The question does warn of that.
- **A stall after bar 471 may get no suggestion.** One brood got just "The music stalls after bar 478.", with no boost and no reason. Only two bars are lost.

### What was tried, and found right

All of it was on the built page, in Chromium.

- About 400 random broods were compared with a model written separately in Python, with boosts near bars 1, 240 and 480. That covered the strip, the verdict, the suggestion and taking it, shuffled lanes, and about 380 presses of E, with their boosts, messages and Undo.
- The ticket's cases 1, 2, 5, 6, 7 and 8 gave its boosts and sentences. E was pressed with the focus on each kind of control, and behind both dialogs. The layout was looked at 1366 and 390 wide.
- The beat stayed even in real time at 160 bpm, with seven hums brought in just before their notes, by a press or a change of rule, and by a press in a loop. It did in three runs on a page slowed three times, too.
- Two tabs, a reload, twelve kinds of impossible link, typed and dragged passages, and a brood with all 3,840 boosts. Its 160-bar download took 7 seconds, had the right length, and didn't clip.

Nobody listened to the sound, and no other browser or real phone was tried.

## 2027-01-09, a second look

The code is as it was for the review above, so that one's two bugs are still open.

### Bugs, worst first

**1. In a tab that's behind another, a long silence is played at an eighth of the tempo.**

- **Input.** In First light, type 60 in To bar, switch Loop on, and press Play. Go to another tab, and leave it playing.
- **The right answer.** The silence in bars 26 to 60 lasts 75 seconds, as it does with the tab in front. README.md says that the first bar follows the last on the beat, and that every round is the same bars, even silent ones. It does allow for a page that's held up, but says that the song then goes on at its tempo.
- **What it did.** The silence lasted 195 seconds. It took 189 to 195 in each of three rounds of another run. After about half a minute without sound the song slows down, and stays slow until somebody sings, so it seems to have stopped. A lull does the same without Loop: at 120 beats a minute, a jump in bar 40 came after more than 190 seconds, and not 78. Bars with sound kept time.

**2. In high-contrast mode, the rule's controls don't show what's picked (minor).**

- **Input.** Open First light with forced colors on, as under a Windows contrast theme. This was Chromium's emulation of it, both light and dark.
- **The right answer.** Pip's controls mark Fen, Biscuit, 1, 8 and 6, as the note grid and the time of day still mark theirs.
- **What it did.** Every name under Watches looks the same, and so does every number under Needs, Swims and Rests. Only the sentence above them gives the rule.

### For the owner to decide

- **Just opening a link can lose a replaced brood, with no question.** Set Pip to swim 3 bars, open One egg, and then open a friend's link in a new tab. It opens unasked, since One egg is ready-made, and then neither tab's Undo reaches the changed First light. The earlier question did warn of "a change in another tab", but a person may not take following a link for one.
- **In a loop's last bar, the lights can promise a jump that doesn't come.** Loop bars 3 to 6 of First light. In bar 6 Wren's one light is lit, but bar 3 follows, and Wren stays at home.
- **The page needs a width of 335.** On a phone 320 wide, the Loop switch's label and the strip's end run off the side. The ticket asks only for 390.

### What was tried, and found right

All of it was on the built page, in Chromium, with mouse, key and touch events.

- About 5,000 random edits, with hatching, letting go, Undo, Redo and 761 clicks that give or take back a boost in a lane. After each, the controls agreed with the saved brood, and the forecast and the pond with a separately written model.
- Five downloads, at 70 to 160 beats a minute and from both ends of the day, had the right length and each drum hit in its place. A passage with no swimmer had none.
- Night tide played all 480 bars at 160, without its heap growing. Its steps slipped now and then, nearly always while another browser kept the machine busy. Otherwise the beat was even on a first Play, and through changes of the time of day. No note was late while an arrow key was held on the tempo.
- A page that was frozen, or brought back by Back, took up another tab's changes. Full storage is reported. A damaged save gives First light with no message, though a copy of it stays in storage.
- Links pasted over each dialog, Back and Forward after one, and the copied links of 25 wild broods.
- Odd text in From bar, typing while playing, typing in the voice list and the menu, double clicks, moving lanes by mouse and by key, and taps, drags and scrolls on the strip.
- Large text, reduced motion, and widths from 320 to 1366.

Nobody listened to the sound, and no other browser or real phone was tried.
