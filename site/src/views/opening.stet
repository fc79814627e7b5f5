// Puts another brood in the hollow. Only one is saved, so it asks before replacing a person's own.
import widgets/dialog
import ../rules/brood { Brood }
import ../rules/hatchery
import ../rules/presets { Preset }
import ../state/looping
import ../state/nest
import ../state/player

// A brood that's waiting for leave, and what the question calls it.
data Offered { brood: Brood, label: Text }

var offered: Offered? = none
var last_wild: Brood? = none

// Nothing has been put into a ready-made brood, or into a wild one that this tab has just made up.
fn has_own_brood() -> Bool {
  nest.brood != @last_wild and Preset.all.all(preset => preset.brood() != nest.brood)
}

pub fn offer(brood: Brood, label: Str) {
  if has_own_brood() and brood != nest.brood {
    @offered = Offered { brood, label }
  } else {
    open(brood)
  }
}

pub fn offer_wild_brood() {
  var rng = nest.new_rng()
  wild = hatchery.wild_brood(edit rng)
  offer(wild, "a wild brood")
  @last_wild = wild
}

fn open(brood: Brood) {
  nest.change(it => it = copy brood)
  nest.select(brood.ducklings[0].name)
  looping.switch(false)
  player.rewind()
}

fn accept_offer() {
  if @offered.take() is some(accepted) { open(accepted.brood) }
}

// `dialog.confirm` won't do here. It takes a link that's pasted into an open tab for Back, and
// declines.
pub view Offer() {
  if @offered is some(offered) {
    <dialog.AlertDialog
      class="confirm"
      aria-label="Open {offered.label}?"
      on.close={@offered = none}
    >
      <h2>"Open {offered.label}?"</h2>
      <p>
        "It takes the place of yours. Undo brings yours back until you leave or reload the page, "
        "or change or open a brood in another tab, even by following a link. To keep yours for good, "
        "copy its link first."
      </p>
      <div class="confirm-buttons">
        <button on.click={@offered = none}>"Keep mine"</button>
        <button class="primary" on.click={accept_offer()}>"Open it"</button>
      </div>
    </dialog.AlertDialog>
  }
}
