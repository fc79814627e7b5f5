// The buttons that act on the whole brood.
import icons { Icon }
import widgets/menus
import ../music/recording { most_bars }
import ../rules/presets { Preset }
import ../sound/recorder
import ../state/nest
import ./help
import ./opening
import ./sharing
import ./words

live download_holds = if nest.brood.passage is none {
  "up to {most_bars} bars"
} else {
  words.passage(recording.bars(nest.song, nest.brood.passage))
}

pub view Toolbar() {
  <div class="toolbar">
    <menus.Menu>
      view label() {
        "Broods"<Icon name={icons.chevron_down}/>
      }
      for preset in Preset.all {
        <menus.MenuItem
          aria-label={preset.label}
          on.click={opening.offer(preset.brood(), preset.label)}
        >
          <span class="choice">{preset.label}<small>{preset.blurb}</small></span>
        </menus.MenuItem>
      }
      <menus.MenuItem aria-label="A wild brood" on.click={opening.offer_wild_brood()}>
        <span class="choice">"A wild brood"<small>"New rules and parts every time"</small></span>
      </menus.MenuItem>
    </menus.Menu>
    <button
      class="ghost icon"
      aria-label="Undo"
      data-tip="Undo"
      disabled={not nest.can_undo}
      on.click={nest.undo_change()}
    >
      <Icon name={icons.undo_2}/>
    </button>
    <button
      class="ghost icon"
      aria-label="Redo"
      data-tip="Redo"
      disabled={not nest.can_redo}
      on.click={nest.redo_change()}
    >
      <Icon name={icons.redo_2}/>
    </button>
    <button
      class="ghost icon"
      aria-label="Copy a link"
      data-tip="Copy a link to this brood"
      on.click={sharing.copy_link()}
    >
      <Icon name={icons.link}/>
    </button>
    <button
      class="ghost icon"
      aria-label="Download the song"
      data-tip="Download {@download_holds} as a WAV file"
      aria-busy={recorder.download.running}
      disabled={not recording.has_music(nest.song, nest.brood.passage)}
      on.click={recorder.download(nest.brood)}
    >
      <Icon name={icons.download}/>
    </button>
    <button
      class="ghost icon"
      aria-label="How it works"
      data-tip="How it works"
      on.click={help.open()}
    >
      <Icon name={icons.circle_question_mark}/>
    </button>
  </div>
}
