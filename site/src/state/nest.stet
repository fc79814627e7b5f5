// The brood that's being worked on, and everything that follows from it.
import random
import storage
import extra/undo
import ../music/score
import ../rules/brood { Brood }
import ../rules/duckling { Duckling, Name }
import ../rules/hatchery
import ../rules/outlook { Outlook }
import ../rules/presets { Preset }
import ../rules/song { forecast }
import ../rules/stretch { Stretch }
import ../rules/suggestion { suggest }

var chosen = Name.pip

// A brood that has been replaced is kept nowhere else, so no step is ever dropped for its age.
var history = undo.History<Brood>.new(max_steps: Size.largest())

// Undo is forgotten when another tab saves, or it would erase that tab's work.
live saved = storage.slot("brood", Preset.first_light.brood(), on.outside_change: @history.clear())

pub live brood = @saved.value
pub live can_undo = @history.can_undo()
pub live can_redo = @history.can_redo()
pub live step_seconds = score.step_seconds(@brood.tempo)
pub live song = forecast(@brood.ducklings)
pub live outlook = Outlook.of(@brood.ducklings, @song)
pub live dies_out_after = @song.dies_out_after(@brood.ducklings)

pub live left_waiting =
  @outlook.left_waiting(@brood.ducklings, @song).map(duckling => duckling.name)

pub live suggestion = suggest(@brood.ducklings, @song)

// The chosen duckling may have left the brood, and then the first one stands in.
pub live selected: Duckling = @brood.get(@chosen) else @brood.ducklings[0]

pub fn select(name: Name) { @chosen = name }

pub fn change(make_change: fn(edit Brood)) {
  var changed = copy @brood
  make_change(edit changed)
  if changed == @brood { return }
  @history.record(@brood)
  @saved.set(changed)
}

pub fn undo_change() {
  var earlier = copy @brood
  if @history.undo(edit earlier) { @saved.set(earlier) }
}

pub fn redo_change() {
  var later = copy @brood
  if @history.redo(edit later) { @saved.set(later) }
}

pub fn change_selected(make_change: fn(edit Duckling)) {
  var duckling = copy @selected
  make_change(edit duckling)
  change(brood => brood.put(duckling))
}

pub fn move_lane(name: Name, before: Name?) {
  // One that's selected only for being first would lose that when another took its place.
  select(@selected.name)
  change(brood => brood.move(name, before))
}

pub fn pick(passage: Stretch?) { change(brood => brood.passage = passage) }

pub fn new_rng() -> random.Rng { random.new(Random.below(1 << 40)) }

pub fn hatch() {
  var rng = new_rng()
  newcomer = hatchery.hatch(@brood, @selected.name, edit rng) else return
  change(brood => brood.put(newcomer))
  select(newcomer.name)
}
