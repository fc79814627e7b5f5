# Ducklings Dare Each Other

A musical toy. Up to eight ducklings sit in a tree hollow, each with a one-bar part and a rule about who must jump first. Swimmers sing, so an arrangement builds and collapses through chains of courage. The page synthesizes all its own sound.

    stet run --watch    # serves it at http://127.0.0.1:8080
    stet release        # writes the site to site/dist

It's written in Stet, whose pages are experimental, and it has only been tried in Chromium. It needs a window at least 335 pixels wide.

## How to use it

- Press **Play**. The first brood makes two waves, and stalls. Take the **boost** that the page suggests, and it comes back to life.
- Click a duckling to set whom it **watches**, how many of those it **needs** in the pond, and how long it **swims** and **rests**. Write its part in the grid, or have one made up.
- The **forecast** shows what's coming. Click its ruler to go to a bar, click a gap in a lane to give a boost there, and drag a name to reorder the lanes.
- **Everybody in**, or E, boosts the brood into the next bar together, apart from any that have to rest.
- **The whole day** is a strip of all 480 bars, with how many swim in each. Its frame is the bars in the forecast, and its ring is the suggested boost. Click it to go to a bar, or use the arrows, Page Up, Page Down, Home and End.
- Drag along the strip, or type in **From bar** and **To bar**, to pick a **passage**. **Loop** plays it round and round.
- **Broods** has ready-made and random ones. The toolbar also undoes changes, copies a link, downloads the passage or the first 64 bars as a WAV file, and lists the keys. The brood is saved in the browser. Only one is, so the menu and links ask before they replace one that you've changed.

## The rules

The brief left these choices open.

- **A song is a day of 480 bars,** worked out from bar 1. Changing a rule rewrites the whole song, as editing a score would, so ducklings may change places at once if it's playing. A swim or a rest that's under way at bar 480 ends with the day.
- **Swims and rests are 1 to 8 bars.** A duckling may jump straight from the last bar of its rest.
- **A boost** stands in for that many swimmers, for one duckling in one bar. It doesn't change the duckling's rule, and can't cut a rest short.
- **A lull** is an empty pond for more than 8 bars, which a later boost ends. Playing and downloading go on through it. The forecast and the strip shade every lull, and a silence that nothing ends.
- **The music stalls** at its first lull. With no lull, it stalls if the pond stays empty for the rest of the day, and every duckling needs somebody. The page names the last bar with a swimmer and any jump that ends the silence, and says nothing of the song beyond that.
- **After a stall,** the page suggests the smallest boost for any duckling, from the bar after the last jump before the silence through the ninth empty bar. It starts that early since a boost can be smaller while the last swimmers are still in view. It never suggests one before that jump, or in its bar, even if a smaller one would work there. Later boosts stay where they are.
- **A song repeats** if the same bars come round until the end of the day, and are heard at least three times in full. The page names the shortest such pattern, and the first bar from which it holds.
- **If the music goes on but leaves some ducklings waiting,** the page suggests the smallest boost for one of those. In a song that repeats, a duckling is left waiting if it waits all through the pattern, and the boost comes no earlier than the pattern's first bar. With no pattern, it's left waiting if it makes no jump after bar 240, and the boost comes after the last jump that any of those makes, or from bar 1 if they make none.
- **If several boosts are as small,** in either case, they're put in order of bar, earliest first. Within a bar the order is always Pip, Otis, Mabel, Juno, Fen, Biscuit, Wren, Moss, wherever their lanes are. Of the first 32, the page takes the one that gives the most music, which is the number of bars that each duckling swims in the whole day, added up over the brood. If several give as much, it takes the first of them.
- **What a boost does** is told by where the song first stalls without it and with it, counting lulls. So "all day" means that no lull or stall is left.
- **A suggestion may not make the song any longer,** and one for a duckling that's left waiting can even make an endless song stall, for good or in a lull. It's still suggested, and the page says so beforehand.
- **A duckling never needs more than it watches.** If it loses all of those, it needs nobody, and jumps whenever it has rested.
- **Only swimmers sing,** and a bar in which anybody jumps begins with a plop. While the song is paused, editing a part sounds it, wherever its duckling is.
- **The tempo slider and its label show the brood's tempo,** however it was changed, except during a drag. A drag takes effect when it ends, as one step of Undo.
- **A change doesn't move the beat.** It's heard from the first step that hasn't been cued yet, and steps are cued one ahead. A step is a sixteenth of a bar.
- **A duckling that's boosted into the next bar comes in on its first step,** even if the boost is given in the step before. That holds for "Jump next bar", "Everybody in", a click in a lane and the suggestion. Unlike other changes, these take back a first step that has been cued, so no note sounds twice. In the last few hundredths of a second that's too late, so the duckling is heard from the second step, and the beat doesn't move.
- **The beat stays even through a change of rule,** or a press of "Everybody in", at full speed. It may slip on a page that's slowed three times.
- **The song keeps its tempo behind another tab,** in sound and in silence, and nothing is played in a silent bar to keep it going. That takes a worker, whose script is fetched the first time that the tab plays while hidden. If the fetch fails, as it may offline, a long silence in the hidden tab drags until the page is reloaded. It would also drag in a browser that slows a hidden tab's workers, which Chromium doesn't.
- **If the page is held up,** or the browser freezes it, until a step is overdue, the song goes on from that step, at its tempo. Nothing is skipped or rushed.
- **If the browser stops the audio,** as it may for a phone call, the song goes on in silence until the audio is back.
- **One brood is saved.** One that's replaced is kept only by Undo, or by a link that was copied.
- **Undo reaches back through every change,** however many, since the page was opened or another tab last changed the brood. Opening a brood in another tab is such a change, even by following a link, and a reload ends Undo too. The question that's asked before a brood is replaced says so.
- **A link whose address differs before the #** loads the page afresh, which ends Undo.
- **A recording** has the passage, or the first 160 bars of a longer one, whether or not Loop is on. It has each bar once, even a silent one, and nothing from earlier bars. With no passage it has the song's first 64 bars, or up to its last swimmer. Three seconds follow, to ring out. There's none if nobody swims in its bars. One that would clip is turned down as a whole. Live sound has its highest peaks rounded off instead.
- **With forced colors,** light or dark, what's picked under Watches, Needs, Swims and Rests is filled with the theme's highlight, and the keyboard's focus is a ring. The strip, the forecast and the note grid follow the theme too. The picture of the pond keeps its own colors.

**A passage, and Loop**

- **A passage** is a first and a last bar, both included. A brood has one or none, which is saved, goes in links, and keeps its bars when rules change. Ready-made and wild broods have none. A link with an impossible one is damaged.
- **A drag or a typed number** is one step of Undo. A press is a drag once it has moved 3 pixels, or 5 for a finger, so the shortest passages are easier to type. A number counts once Enter is pressed or its field is left. If there's no passage yet, the other end is 1 or 480, and an end that's typed past the other takes it along. Anything but a whole number from 1 to 480 is refused, even an empty field.
- **Loop** needs a passage, and isn't saved. While it's on, the passage's first bar follows its last, on the beat, until you pause. Every round is the same bars of the same song, even silent ones. Playing never ends, so the Boost button doesn't pulse.
- **A playhead that's left outside,** by switching Loop on or changing the passage, goes to the first bar at the next bar line, or as soon as the song is paused. That holds in a bar's last step too, when the next bar has been cued and has to be taken back. But in the last few hundredths of a second it's too late, so that bar is played first, and the beat doesn't move.
- **While Loop is on,** "Back to the start" goes to the first bar, "Jump next bar" is for the bar that will be heard next, and taking a suggestion doesn't move the playhead.
- **In a loop's last bar, the lights count that bar's swimmers,** though the passage's first bar follows. So a duckling's lights may all be lit, and it still won't jump.
- **Loop is switched off** by going to a bar outside the passage, even with "Next bar" or "Previous bar", by losing the passage, and by opening a brood. If Undo, Redo or another tab brings a different passage, Loop stays on for that one.
- **Neither a passage nor Loop** changes the song, what's said of it, or the suggestion.

**Everybody in**

- **A press is for the bar that will be heard next,** as "Jump next bar" is. Each duckling that would wait through that bar gets a boost there, of just the size that it lacks, on top of any that it has. They're ordinary boosts, and the whole press is one step of Undo.
- **It can't cut a rest short,** or make a swim longer. The ticket asks for every duckling, but SPEC.md says that swims and rests last exactly their set bars, and that comes first. So a duckling that's due to rest in that bar stays at home, and gets no boost, then or later.
- **The message** names those that were boosted, and then any that have to rest, each in the order of the lanes: "Boosted Pip and Mabel into bar 15. Otis, Juno, Fen and Wren have to rest."
- **The button is disabled,** and E does nothing, if everybody would be swimming or resting, or there's no next bar.
- **A press moves nothing else:** not the playhead, the selected duckling, the passage or Loop.

## What's proved

These rules hold for every brood. They're proved of the functions that work out the answers. That the page gives those functions the right values, and shows, plays and saves their answers, is only tested.

The claims are in [rules/](site/src/rules) and [music/](site/src/music), in the files whose names end in laws.stet and in the functions themselves. Those about a boost's sentence are in [words.stet](site/src/views/words.stet).

**The song**

- A duckling jumps exactly when it has rested, and enough of those it watches were in the pond in the bar before, counting any boost.
- Listing the ducklings in another order changes no bar of the song, and gives the same suggestion: the same duckling, bar and size.
- A jump is followed by exactly the set bars of swimming, and then exactly the set bars of rest, as far as the day goes.
- If every duckling needs somebody, an empty pond stays empty until there's a boost.

**What's sung**

- The notes of each step are those of the ducklings that are swimming, all of them, once each, and the plop if it's due.
- A swimmer sings on every step that its part marks, on no other, and in its own voice.
- No note comes after the point at which playing stops.

**How it ends**

- A song is said to stall, or to repeat, exactly when the rules above say so.
- The bar that's named for a stall is the last with a swimmer before the silence. For a lull, the bar of the jump that ends it is named too. A pattern that's named is the shortest, from its earliest bar.
- Every lull is found, in order, from its first bar to its last. Nothing else is taken for one.
- Wherever the pond is empty for more than 8 bars, the song is said to stall there or earlier.
- In a song that doesn't stall, a duckling is said to be left waiting exactly when it waits all through the pattern, or, with no pattern, makes no jump after bar 240. The whole brood is never left waiting. In a pattern, each of the others jumps in every round.

**The suggestion**

- A suggested boost always makes its duckling jump in a bar in which it wouldn't have, and changes nothing before that bar.
- After a stall, the suggestion comes later than every jump before the silence, and by the ninth empty bar. No smaller boost in those bars would make its duckling jump. Once it's taken, the pond is never empty for more than 8 bars before its jump.
- In a song that doesn't stall, it's for a duckling that's left waiting. It's no earlier than the pattern, or with no pattern, later than every jump by those left waiting. No smaller boost of that kind would make its duckling jump.
- Among the first 32 equally small boosts, the suggestion gives the most music, and is the first to give that much. One after those 32 may give more.
- There's always a suggestion if the song stalls or leaves somebody waiting. The one exception is a song that dies out after bar 471, which may get none.
- A boost is said to keep the music going exactly when it puts off the first stall, or leaves none. The music that's promised never has more than 8 empty bars in a row. If a boost would bring a stall sooner, that stall is named.

**A passage, looped or downloaded**

- Every round of a loop has each step of the passage once, in order, and the next round follows at once.
- A loop that starts outside the passage finishes the bar that it's in, and goes to the passage's first bar. Once inside, a loop never leaves the passage, and never ends. How soon the player obeys a change of loop is only tested, and one at the last moment is a bar late.
- With no loop, each step is followed by the next, to the end of the day.
- The bar that's said to be next is the one whose first step follows this bar's last.
- A recording has the first 160 bars of a passage, or all of a shorter one. The notes that it's mixed from are those of each step of its bars in the whole song, once each, in order. Mixing them is only tested.
- A passage changes neither the song, its notes, how it ends, nor the suggestion. Loop is never given to the functions that work those out.
- Typing a bar moves that end of the passage there. The other end stays unless it has been passed, and is 1 or 480 if there was no passage. A drag picks the bars at its two ends, and those between.

**Everybody in**

- A press is for one bar, and every duckling that would have waited through that bar jumps in it. Those that would have swum or rested in it still do, and get nothing, so the whole brood is in only if nobody is due to rest.
- Each boost brings its duckling to exactly what it needs, and with any less it would wait.
- The song is the same before that bar. From there on it may change, and may stall sooner.
- A press changes no boost in another bar, and no rule or part. Nor does it change the lanes, the tempo, the time of day or the passage.
- The message names a duckling as boosted exactly when its boost has changed, and as resting exactly when it still isn't in the pond. The order of the names and the wording are only tested.

**Changing a brood**

- A brood has at least one duckling, no two share a name, and each watches only others who are there and needs no more than it watches.
- Moving a lane puts it where it's told to go, and keeps the others in order. It changes nothing else in the brood, nor the song or the suggestion.
- Changing or adding a duckling leaves the others' rules, parts and lanes as they were, though it may put the names that they watch in the fixed order. When one goes, the others only stop watching it, and need as many as they still can.
- Changing, adding, removing, moving or boosting a duckling keeps the passage.
- Giving a boost adds courage for one duckling in one bar, up to 7 in all, and changes nothing else in the brood. Taking one back is only tested.

## What's checked as it runs

A saved or linked brood is checked when it's read, against the first line of "Changing a brood" and the limits on its numbers, parts and passage. One that fails isn't opened.

## What's only tested

- That the timeline, the strip, the picture and the sentences agree with the song, and that the player cues each step's notes in turn, looped or not.
- When Loop is switched off, where the playhead goes, and which text is refused as a bar.
- That "Everybody in" is for the right bar, is one step of Undo, and moves nothing else.
- That a boost into the next bar is heard from its first step, however it's given.
- Which pitch or drum a mark stands for, and how long it's held.
- The controls, including that a drag asks for the move that was made, and saving, undo, links, asking before a brood is replaced, and the layout. Undo is tested through 1,500 changes.
- In Chromium, by the scripts in test/: that a hidden tab keeps its tempo in silence, and that picks and the charts can be seen with forced colors. That's Chromium's emulation of them, and not a real contrast theme.
- The beat, on a simulated clock: that it stays even through changes of rule, through "Everybody in" and as a loop comes round, follows a new tempo, and goes on properly after a hold-up.
- The sound: that voices are in tune, that notes begin and end without a click, and that a recording follows the song and doesn't clip. Nobody has listened to it, so the voices were balanced by measuring them.

`stet test` has a simulated clock, and can't hear the real speaker. So after `stet build`, three scripts play the page in Chromium, in real time. slow/beat.py checks that the page is quick enough for the beat, looped or not, and when one duckling or everybody is called in just before a bar line. It also checks that a cued bar is taken back before it sounds, and that notes don't pile up while the audio is stopped. slow/loudness.py checks that live sound doesn't clip. slow/background.py times First light's long silences behind another tab, which takes nine minutes. Run them on an idle machine after changing the player, the sound or the search, since `stet test` doesn't. At 160 beats a minute a change has 94 ms to finish. With the page slowed three times, that isn't always enough, and the beat slips.

The largest download, 160 bars at 70 beats a minute, is a file of 71 MB. Making it took about 6 seconds and 800 MB of memory on a desktop, and it hasn't been tried on a real phone. Each step of Undo keeps about 2 KB.

## The code

In site/src, rules/ has the ducklings, the song and the boosts, and music/ has the parts and the synthesizer. Neither has any state. sound/ reaches the browser's audio and keeps time, state/ has the brood and the playhead, and views/ draws them.

The page uses Stet's look, icons, tabs, menus, dialogs, toasts, tooltips, shortcuts, sortable list and undo. It leaves out four parts that might have fitted:

- combobox's MultiSelect, since a duckling has at most seven others to watch, and checkboxes show them all at once.
- extra/data_table, since the note grid and the timeline aren't rows of records to sort or filter.
- widgets/range_slider, since the strip may have no passage, a click on it goes to a bar, and a drag picks both ends at once.
- widgets/list_keys, since it moves along one axis, and the note grid has two.
