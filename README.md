# Ducklings Dare Each Other

A musical toy. Up to eight ducklings sit in a tree hollow, each with a one-bar part and a rule about who must jump first. Swimmers sing, so an arrangement builds and collapses through chains of courage. The page synthesizes all its own sound.

    stet run --watch    # serves it at http://127.0.0.1:8080
    stet release        # writes the site to site/dist

It's written in Stet, whose pages are experimental, and it has only been tried in Chromium.

## How to use it

- Press **Play**. The first brood makes two waves, and stalls. Take the **boost** that the page suggests, and it comes back to life.
- Click a duckling to set whom it **watches**, how many of those it **needs** in the pond, and how long it **swims** and **rests**. Write its part in the grid, or have one made up.
- The **forecast** shows what's coming. Click its ruler to go to a bar, click a gap in a lane to give a boost there, and drag a name to reorder the lanes.
- **Broods** has ready-made and random ones. The toolbar also undoes changes, copies a link, downloads up to 64 bars as a WAV file, and lists the keys. The brood is saved in the browser.

## The rules

The brief left these choices open.

- **A song is a day of 480 bars,** worked out from bar 1. Changing a rule rewrites the whole song, as editing a score would, so ducklings may change places at once if it's playing. A swim or a rest that's under way at bar 480 ends with the day.
- **Swims and rests are 1 to 8 bars.** A duckling may jump straight from the last bar of its rest.
- **A boost** stands in for that many swimmers, for one duckling in one bar. It doesn't change the duckling's rule, and can't cut a rest short.
- **The music stalls** when the pond stays empty for the rest of the day, and every duckling needs somebody. The page then looks for a boost in every bar after the last jump, since one can be smaller while the last swimmers are still in view.
- **If the music goes on but leaves some ducklings waiting,** the page suggests a boost for one of those.
- **If several boosts are as small,** in either case, they're put in order of bar, earliest first. Within a bar the order is always Pip, Otis, Mabel, Juno, Fen, Biscuit, Wren, Moss, wherever their lanes are. Of the first 32, the page takes the one that gives the most music, which is the number of bars that each duckling swims in the whole day, added up over the brood. If several give as much, it takes the first of them.
- **A duckling never needs more than it watches.** If it loses all of those, it needs nobody, and jumps whenever it has rested.

## What's proved

These hold for every brood. They're in [laws.stet](site/src/rules/laws.stet), [advice_laws.stet](site/src/rules/advice_laws.stet) and [brood.stet](site/src/rules/brood.stet).

- A duckling jumps exactly when it has rested, and enough of those it watches were in the pond in the bar before, counting any boost.
- Listing the ducklings in another order changes no bar of the song, and gives the same suggestion: the same duckling, bar and size.
- A jump is followed by exactly the set bars of swimming, and then exactly the set bars of rest, as far as the day goes.
- A suggested boost always makes its duckling jump in a bar in which it wouldn't have, and changes nothing before that bar.
- After a stall, the suggestion comes later than every jump, and no smaller boost after the last jump would make its duckling jump.
- The suggestion is one of the first 32 equally small boosts. None of those gives more music, and none before it gives as much.
- Every stall gets a suggestion, unless the last swimmer is still there after bar 470.
- If every duckling needs somebody, an empty pond stays empty until there's a boost.
- A brood has at least one duckling, no two share a name, and each watches only others who are there and needs no more than it watches. A saved or linked brood is checked for this when it's read.

## What's only tested

- That the timeline, the picture, the sentences and the notes that are played agree with the song.
- Finding when a song repeats, and finding who is left waiting in one that doesn't stall. In such a song, those decide which boosts may be suggested.
- The controls, including that dragging a lane changes only the order, and saving, undo, links and the layout.
- The sound: that voices are in tune, that notes begin and end without a click, and that a recording follows the song and doesn't clip. Nobody has listened to it, so the voices were balanced by measuring them.

## The code

In site/src, rules/ has the ducklings, the song and the boosts, and music/ has the parts and the synthesizer. Neither has any state. sound/ reaches the browser's audio, state/ has the brood and the playhead, and views/ draws them.

The page uses Stet's look, icons, tabs, menus, dialogs, toasts, tooltips, shortcuts, sortable list and undo. It leaves out three parts that might have fitted:

- combobox's MultiSelect, since a duckling has at most seven others to watch, and checkboxes show them all at once.
- extra/data_table, since the note grid and the timeline aren't rows of records to sort or filter.
- widgets/list_keys, since it moves along one axis, and the note grid has two.
