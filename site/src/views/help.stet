// The keyboard's shortcuts, and the dialog that explains the page.
import widgets/dialog
import widgets/shortcuts { Command }
import ../music/recording { most_bars, most_passage_bars }
import ../rules/duckling { last_bar }
import ../state/boosts
import ../state/looping
import ../state/nest
import ../state/player
import ./everybody_in

type Action =
  | play
  | rewind
  | previous_bar
  | next_bar
  | looping
  | boost
  | everybody_in
  | undo
  | redo
  | help

const commands: List<Command<Action>> = [
  Command { id: :play, label: "Play or pause", keys: "p" },
  Command { id: :rewind, label: "Back to the start", keys: "0" },
  Command { id: :previous_bar, label: "Previous bar", keys: "," },
  Command { id: :next_bar, label: "Next bar", keys: "." },
  Command { id: :looping, label: "Switch Loop on or off", keys: "l" },
  Command { id: :boost, label: "Boost the selected duckling into the next bar", keys: "j" },
  Command { id: :everybody_in, label: "Boost everybody into the next bar", keys: "e" },
  Command { id: :undo, label: "Undo", keys: "mod+z" },
  Command { id: :redo, label: "Redo", keys: "mod+shift+z" },
  Command { id: :help, label: "How it works", keys: "?" },
]

var listener = shortcuts.Listener()
var is_open = false

pub fn open() { @is_open = true }

pub fn press(key: KeyEvent) {
  command = @listener.press(key, commands) else return
  match command {
    :play => player.toggle()
    :rewind => player.rewind()
    :previous_bar => player.go_to_bar(player.bar - 1)
    :next_bar => player.go_to_bar(player.bar + 1)
    :looping => looping.switch(looping.passage is none)
    :boost => boosts.jump_next_bar()
    :everybody_in => everybody_in.press()
    :undo => nest.undo_change()
    :redo => nest.redo_change()
    :help => open()
  }
}

pub view Help() {
  if @is_open {
    <dialog.Dialog class="help" aria-label="How it works" on.close={@is_open = false}>
      <header>
        <h2>"How it works"</h2>
        <button class="small" on.click={@is_open = false}>"Close"</button>
      </header>
      <Explanation/>
      <shortcuts.Sheet commands={commands}/>
    </dialog.Dialog>
  }
}

view Explanation() {
  <p>
    <strong>"Daring. "</strong>
    "At each bar line, every rested duckling counts how many of those it watches were just in the "
    "pond. If that's as many as it needs, it jumps, sings for its swim, and goes home for its rest. "
    "The lights over its head show how close it is."
  </p>
  <p>
    <strong>"Boosts. "</strong>
    "A boost stands in for missing swimmers, for one duckling in one bar. When the music stalls, the "
    "page suggests the smallest that works after the last jump, and leaves at most 8 empty bars."
  </p>
  <p>
    <strong>"Everybody in. "</strong>
    "This brings the brood in together, in the bar that you'll hear next. Each duckling that would "
    "still be waiting gets just the boost that it lacks, but one that's due to rest stays at home. One "
    "Undo takes them all back."
  </p>
  <p>
    <strong>"The forecast. "</strong>
    "Solid stripes are swims, dotted ones are rests, and white lines show who dared whom. Click a "
    "gap in a lane to give a boost there, or click the ruler to go to that bar. Any change works out "
    "the whole day of {last_bar} bars again, from bar 1."
  </p>
  <p>
    <strong>"The whole day. "</strong>
    "The strip shows how many swim in each bar, and shades the long silences. Its frame is the bars "
    "in the forecast, and its ring is the suggested boost. Click or tap it to go to a bar, or Tab to "
    "it and use the arrows, Page Up, Page Down, Home and End."
  </p>
  <p>
    <strong>"A passage. "</strong>
    "Drag along the strip to pick one, or type in From bar and To bar. Loop plays it round and round "
    "while you work on it, until you go to a bar outside it. The download holds the passage, up to "
    "{most_passage_bars} bars of it, or with none the song's first {most_bars} bars."
  </p>
  <p>
    <strong>"A dare for you. "</strong>
    "Open One egg, hatch a few more, and make a song that never stalls, though every duckling needs "
    "at least one other."
  </p>
}
