# Ducklings Dare Each Other

This web page is a musical toy. Up to eight ducklings sit in a tree hollow, each with a one-bar part and a rule about who must jump into the pond first. Swimmers sing, so a song builds and collapses through chains of courage. You set the rules, and the page forecasts the song, synthesizes its sound, and suggests a boost when it stalls. [SPEC.md](SPEC.md) is the brief.

## Make a first song

The page is written in Stet. Run this in the project's folder, and open http://127.0.0.1:8080.

    stet run --watch

It opens on a brood called First light, which you can hear by pressing **Play**. To make your own:

1. Choose **Broods**, and then **One egg**. Pip is now alone.
2. Press the egg beside Pip's face. Otis hatches, and watches Pip.
3. Click Pip, and pick Otis under **Watches**. Each now waits for the other, so the page says:
   > Nobody dares to go first. The smallest boost is 1 for Pip, in bar 1. It keeps the music going to bar 5.
4. Press **Boost Pip by 1**, and pick 1 under **Rests**. The page says:
   > The music stalls after bar 24. The smallest boost is 1 for Pip, in bar 26. It keeps the music going to bar 49.
5. Click Otis, and pick 1 under **Rests** for him too. The page says:
   > The music never stalls. From bar 2, the same jumps come round every 5 bars.
6. Press **Play**, and click in the grid to change what Otis sings.

The toolbar can copy a link to your brood, or download its song as a WAV file. Its **How it works** button explains the forecast, the strip of the whole day, Loop and the keys. You can also drag a name in the forecast to move its lane. To publish the page, `stet release` writes it to site/dist.

## The rules

These must always hold:

- All ducklings decide from the bar before, so the order of their lanes changes neither the song nor the suggestion.
- Swims and rests last exactly their set bars, unless the day ends first. No boost cuts a rest short, or makes a swim longer.
- A suggested boost always causes a new jump.
- Only swimmers sing while the song plays.

The rest are choices that SPEC.md leaves open.

### The song

- A song is a day of 480 bars, and a step is a sixteenth of a bar. Any change of rule works the day out again from bar 1, so ducklings may change places at once.
- Swims and rests are 1 to 8 bars, and a duckling may jump straight from the last bar of its rest. A bar in which anybody jumps begins with a plop.
- A duckling never needs more than it watches. If it loses all of those, it jumps whenever it has rested.
- A **boost** stands in for that many swimmers, for one duckling in one bar. It doesn't change the duckling's rule.

### Stalls and patterns

- A **lull** is an empty pond for more than 8 bars, which a later boost ends. Playing and downloading go on through it. The forecast and the strip shade every lull, and a silence that nothing ends.
- The music **stalls** at its first lull. With no lull, it stalls if the pond stays empty for the rest of the day and every duckling needs somebody. The page names the last bar with a swimmer and any jump that ends the silence, and says nothing of the song beyond that.
- A song has a **pattern** if the same bars come round until the end of the day, and are heard at least three times in full. The page names the shortest, and the first bar from which it holds.
- In a song that doesn't stall, a duckling is **left waiting** if it waits all through the pattern. With no pattern, it's left waiting if it makes no jump after bar 240.

### The suggestion

- After a stall, the page suggests the smallest boost for any duckling. It looks from the bar after the last jump before the silence, since a boost can be smaller while swimmers are still in view, through the ninth empty bar. Later boosts stay where they are.
- If ducklings are left waiting, it suggests the smallest boost for one of those, no earlier than the pattern's first bar. With no pattern, it looks after the last jump that any of them makes, or from bar 1 if they make none.
- Boosts that are as small are put in order of bar, and then in the order Pip, Otis, Mabel, Juno, Fen, Biscuit, Wren, Moss. Of the first 32, the page takes the first that gives the most music, which is the day's bars of swimming added up over the brood.
- The page says where the song would first stall with the boost, so "all day" means that no lull or stall is left. A boost is suggested even if it wouldn't make the song longer, or would make an endless one stall, and the page says so beforehand.

### Everybody in

- A press is for the bar that will be heard next, as "Jump next bar" is. Each duckling that would wait through that bar gets an ordinary boost of just what it lacks, on top of any that it has. One that's due to rest stays at home, and gets no boost, then or later.
- The message names those that were boosted, and then any that have to rest, each in the order of the lanes.
- A press doesn't change the playhead, the selected duckling, the passage or Loop. The button and its key, E, are disabled if nobody would be waiting, or there's no next bar.

### A passage, and Loop

- A **passage** is a first and a last bar, both included. A brood has one or none, which is saved, goes in links, and keeps its bars when rules change. Ready-made and wild broods have none. Neither a passage nor Loop changes the song, what's said of it, or the suggestion.
- A press on the strip goes to a bar. Once it has moved 3 pixels, or 5 for a finger, it picks a passage instead.
- A number in From bar or To bar counts once Enter is pressed or the field is left. Anything but a whole number from 1 to 480 is refused, even an empty field. If there's no passage yet, the other end is 1 or 480, and an end that's typed past the other takes it along.
- **Loop** needs a passage, and isn't saved. It plays the same bars round and round, even silent ones, so playing never ends and the Boost button doesn't pulse. While it's on, "Back to the start" goes to the passage's first bar, and taking a suggestion doesn't move the playhead.
- If switching Loop on or changing the passage leaves the playhead outside, it goes to the first bar at the next bar line, or as soon as the song is paused.
- Loop is switched off by going to a bar outside the passage, by losing the passage, and by opening a brood. It stays on if Undo, Redo or another tab brings a different passage.

### The beat and the sound

- The beat stays even through a change of rule, a boost, and a loop coming round. The song keeps its tempo behind another tab too, and nothing is played in a silent bar to keep it going.
- Steps are cued one ahead, and a change is heard from the first that hasn't been cued. There are two exceptions, for which a bar's cued first step is taken back: any boost into that bar, and a change of loop that calls for another bar. No note sounds twice.
- If the page is held up or frozen until a step is overdue, the song goes on from that step at its tempo, and nothing is skipped or rushed. If the browser stops the audio, the song goes on in silence until it's back.
- While the song is paused, editing a part sounds it, wherever its duckling is.
- A download has each bar of the passage once, up to 160 of them, whether or not Loop is on, and nothing from earlier bars. With no passage it has the first 64 bars, or up to the last swimmer. Three seconds follow, to ring out. There's none if nobody swims in its bars.
- A download that would clip is turned down as a whole. Live sound has its highest peaks rounded off instead.

### Saving and Undo

- The browser saves one brood. One that's replaced is kept only by Undo or a copied link, so the menu and links ask before they replace one that you've changed.
- Undo reaches back through every change, however many, since the page was loaded or another tab last changed or opened a brood, even by following a link. A drag, a typed number and a press of "Everybody in" are one step each.
- A drag of the tempo takes effect when it ends. At any other time, the slider and its label show the brood's tempo.

### Forced colors

With forced colors, light or dark, what's picked under Watches, Needs, Swims and Rests is filled with the theme's highlight, and the keyboard's focus is a ring. The strip, the forecast and the note grid follow the theme too. The pond keeps its own colors.

## Known limits

- Stet's pages are experimental. This one has only been tried in Chromium, and never on a real phone. It needs a window at least 335 pixels wide.
- A link whose address differs before the # loads the page afresh, which ends Undo.
- A hidden tab keeps time by a worker, whose script is fetched the first time that the tab plays while hidden. If that fails, as it may offline, a long silence there drags until the page is reloaded. It would also drag in a browser that slows a hidden tab's workers, which Chromium doesn't.
- In a bar's last few hundredths of a second, it's too late to take back the cued step. A boosted duckling is then heard from the second step, and a change of loop is a bar late.
- At 160 beats a minute a change has 94 ms to finish. On a page that's slowed three times that isn't always enough, and the beat slips.
- A song that dies out after bar 471 may get no suggestion.
- In a loop's last bar, a duckling's lights count that bar's swimmers, though the passage's first bar follows. So they may all be lit, and it still won't jump.
- The largest download, 160 bars at 70 beats a minute, is a file of 71 MB. Making it took about 6 seconds and 800 MB of memory on a desktop. Each step of Undo keeps about 2 KB.

## What's proved

`stet prove` proves these for every brood, of the functions that work out the answers. Each sentence names its claims, which are in the file that its heading links to unless another is given.

### The song: [song_laws.stet](site/src/rules/song_laws.stet)

- A duckling jumps exactly when it has rested, and enough of those it watches were in the pond in the bar before, counting any boost (`jumps_when_dared`). Only a jump ends its waiting (`waiting_ends_with_a_jump`).
- A jump is followed by exactly the set bars of swimming, and then of rest, as far as the day goes (`stays_are_exact`).
- Listing the ducklings in another order changes no bar (`order_never_matters`).
- If every duckling needs somebody, an empty pond stays empty until there's a boost (`silence_lasts`).

### What's sung: [score_laws.stet](site/src/music/score_laws.stet)

- Each step has the notes of all the swimmers, once each, the plop if it's due, and nothing else (`only_swimmers_sing`, `every_swimmer_sings`, `plops_mark_jumps`).
- A swimmer sings on every step that its part marks, on no other, and in its own voice (`of` in [notes.stet](site/src/music/notes.stet)).
- No note comes after the point at which playing stops (`nothing_follows_the_stopping_point`).

### Stalls and patterns: [outlook_laws.stet](site/src/rules/outlook_laws.stet)

- A song is said to stall exactly when the rules say so, and the right bars are named (`stalls_when_silent`).
- Wherever the pond is empty for more than 8 bars, the song is said to stall there or earlier (`long_silence_is_a_stall`).
- Every lull is found, in order, from its first bar to its last, and nothing else is taken for one (`Song.lulls` in [song.stet](site/src/rules/song.stet)).
- A song that doesn't stall is said to have a pattern exactly when it does, and the shortest is named, from its earliest bar (`Outlook.of` and `pattern_of` in [outlook.stet](site/src/rules/outlook.stet)).
- In such a song, a duckling is said to be left waiting exactly when it is (`left_waiting_is_exact`). The whole brood never is (`somebody_carries_on`), and each of the others jumps in every round of a pattern (`the_others_keep_jumping`).

### The suggestion: [suggestion_laws.stet](site/src/rules/suggestion_laws.stet)

- It makes its duckling jump in a bar in which it wouldn't have (`suggestion_causes_a_jump`), and changes nothing before that bar (`past_is_kept`).
- It's for a duckling and a bar that the rules allow, and no smaller boost that they allow would cause a jump (`suggestion_is_smallest`).
- After a stall, it comes later than every jump before the silence (`suggestion_spoils_nothing`). Once it's taken, the pond is never empty for more than 8 bars before its jump (`suggestion_comes_in_time`).
- Among the first 32 boosts that are as small, it's the first to give the most music (`suggestion_gives_most_music`, `ties_are_wanted`). A later one may give more.
- It's the same in any order of the ducklings (`suggestion_ignores_order`).
- There's always one after a stall, unless the song dies out after bar 471 (`stall_gets_a_suggestion`), and whenever somebody is left waiting (`waiting_gets_a_suggestion`).
- It's said to keep the music going exactly when it puts off the first stall or leaves none, and a stall that it would bring sooner is named. The promised music never has more than 8 empty bars in a row (`prospect` and `no_promise_spans_a_silence` in [words.stet](site/src/views/words.stet)).

### Everybody in: [everybody_in_laws.stet](site/src/rules/everybody_in_laws.stet)

- Every duckling that would have waited through the bar jumps in it, and the others swim or rest as they would have (`whoever_would_wait_jumps`).
- Only those that would have waited are boosted, each to exactly what it needs, and no other boost, rule or part changes (`only_what_is_lacking_is_given`). With any less, it would wait (`less_would_not_do`).
- The song is the same before that bar (`earlier_bars_are_kept`). From there on it may change, and may stall sooner.
- A duckling is named as boosted exactly when its boost has changed, and as resting exactly when it still isn't in the pond (`the_right_ones_are_named`).
- The lanes, the tempo, the time of day and the passage stay as they were (`bring_in` in [everybody_in.stet](site/src/rules/everybody_in.stet)).

### A passage, and Loop: [loop_laws.stet](site/src/music/loop_laws.stet)

- Every round has each step of the passage once, in order, and the next follows at once (`every_round_is_the_passage`).
- A loop that starts outside the passage finishes its bar, and goes to the passage's first. Once inside, it never leaves or ends (`nothing_is_taken_from_outside`).
- With no loop, each step is followed by the next, to the end of the day (`without_a_loop_the_day_goes_straight_on`).
- The bar that's said to be next is the one whose first step follows this bar's last (`the_next_bar_is_heard_next`).
- A passage changes neither the song, its notes, its stall or pattern, nor the suggestion (`a_passage_changes_nothing`).
- A download has the first 160 bars of a passage, or all of a shorter one. It's mixed from the notes that each of their steps has in the whole song, in order (`bars` and `notes_held` in [recording.stet](site/src/music/recording.stet)).
- A typed bar moves the ends as the rules say, and a drag picks the bars from one of its ends to the other (`with_first`, `with_last` and `between` in [passage.stet](site/src/rules/passage.stet)).

### Changing a brood: [brood.stet](site/src/rules/brood.stet)

- A brood has at least one duckling, no two share a name, and each watches only others who are there and needs no more than it watches (`Brood`).
- Changing or adding a duckling leaves the others' rules, parts and lanes as they were, though it may reorder the names that they watch (`Brood.put`). When one goes, the others only stop watching it, and need as many as they still can (`Brood.remove`). Both keep the passage.
- A moved lane goes where it's told, the others keep their order, and nothing else in the brood changes (`Brood.move`). Nor does the song or the suggestion (`moving_a_lane_keeps_the_song` in [brood_laws.stet](site/src/rules/brood_laws.stet)).
- A boost adds courage for one duckling in one bar, up to 7 in all, and changes nothing else (`Brood.boost`, and `Duckling.after` in [duckling.stet](site/src/rules/duckling.stet)).

A saved or linked brood is checked as it's read, against `Brood` and the limits on its numbers, parts and passage. One that fails isn't opened, and a link to it is said to be damaged.

## What's only tested

Everything else is only tested. That includes:

- that the page gives the proved functions the right values, and that the forecast, the strip, the pond and the sentences agree with their answers;
- the controls and the layout, taking back a boost, saving, links, and Undo, which is tried through 1,500 changes;
- that the player cues each step in turn and on the beat, when a cued step is taken back, where the playhead goes, and when Loop is switched off;
- which pitch or drum a mark stands for, how long it's held, and that the sound is in tune, is mixed in its place, and doesn't click or clip. Nobody has listened to it, so the voices were balanced by measuring them.

A change has to pass these two commands, which take about seven minutes:

    stet prove --thorough
    stet test --thorough --scripts

The tests have a simulated clock and can't hear the real speaker, so scripts also play the built page in Chromium. Those in test/ are run by the second command, and check a hidden tab's tempo and Chromium's emulation of forced colors. Those in slow/ aren't. After changing the player, the sound or the suggestion, run `stet build` and then each of them, on an idle machine:

- slow/beat.py checks that the page is quick enough for the beat, and takes three minutes.
- slow/loudness.py checks that live sound doesn't clip, and takes one.
- slow/background.py times long silences behind another tab, and takes nine.

## The code

It's all in site/src, where the tests of each module are beside it.

- rules/ has the ducklings, the song and the suggestion, and music/ has the parts and the synthesizer. Neither has any state. Their laws are in the files whose names end in _laws.stet, and rules/lemmas has the steps that those need.
- sound/ reaches the browser's audio, and has the Metronome, which is the page's one clock.
- state/ has the brood in nest.stet, the playhead in player.stet, and the step that's about to be heard in cue.stet. Loop, the boosts on offer, the preparing of sounds and the auditions have a file each.
- views/ draws the page, and helpers/ has what the tests share.

The page uses Stet's look, icons, tabs, menus, dialogs, toasts, tooltips, shortcuts, sortable list and undo. It leaves out four parts that might have fitted:

- combobox's MultiSelect, since a duckling has at most seven others to watch, and checkboxes show them all at once.
- extra/data_table, since the note grid and the timeline aren't rows of records to sort or filter.
- widgets/range_slider, since the strip may have no passage, a click on it goes to a bar, and a drag picks both ends at once.
- widgets/list_keys, since it moves along one axis, and the note grid has two.
