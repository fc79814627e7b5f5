// The brood that's being worked on, and everything that follows from it.
import ../rules/advice
import ../rules/brood { Brood }
import ../rules/duckling { Duckling, Name }
import ../rules/outlook
import ../rules/presets { Preset }
import ../rules/song { forecast }

var chosen = Name.pip

pub var brood = Preset.first_light.brood()
pub live song = forecast(@brood.ducklings)
pub live fate = outlook.of(@brood.ducklings, @song)
pub live stuck = @fate.stuck(@brood.ducklings, @song).map(duckling => duckling.name)
pub live suggestion = advice.suggest(@brood.ducklings, @song)

// The chosen duckling may have left the brood, and then the first one stands in.
pub live selected: Duckling = @brood.get(@chosen) else @brood.ducklings[0]

pub fn select(name: Name) { @chosen = name }

pub fn change(make_change: fn(edit Brood)) { make_change(edit @brood) }

pub fn change_selected(make_change: fn(edit Duckling)) {
  var duckling = copy @selected
  make_change(edit duckling)
  change(brood => brood.put(duckling))
}
