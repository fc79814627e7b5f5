// What the timeline draws for each duckling.
import ../rules/duckling { Boost, Duckling }
import ../state/nest
import ./marks { dares, runs }
import ./viewport { across, lane_height, lane_middle, width_of }

pub view Lane(duckling: Duckling) {
  live middle = lane_middle(duckling.name)

  <g class="lane duck-{duckling.name.name}" class.selected={duckling.name == nest.selected.name}>
    <rect class="track" y={@middle - lane_height / 2} width="100%" height={lane_height}/>
    for run in runs(nest.song, duckling.name, viewport.shown) key run.bars.first {
      x = across(F64(run.bars.first))
      if run.is_swim {
        <rect
          class="swim"
          x="{x}%"
          y={@middle - 8}
          width="{width_of(F64(run.bars.size()))}%"
          height="16"
          rx="8"
        />
      } else {
        <line
          class="rest"
          x1="{x}%"
          x2="{across(F64(run.bars.last + 1))}%"
          y1={@middle}
          y2={@middle}
        />
      }
      if run.starts_with_jump {
        <circle class="jump" cx="{across(F64(run.bars.first) + 0.5)}%" cy={@middle} r="3.5"/>
      }
    }
  </g>
}

// A line runs to each jump from the swimmers that dared it.
pub view Dares(duckling: Duckling) {
  <g class="dares" class.selected={duckling.name == nest.selected.name}>
    for dare in dares(nest.song, duckling, viewport.shown) key (dare.bar, dare.swimmer) {
      <line
        x1="{across(F64(dare.bar) - 0.5)}%"
        y1={lane_middle(dare.swimmer)}
        x2="{across(F64(dare.bar) + 0.5)}%"
        y2={lane_middle(duckling.name)}
      />
    }
  </g>
}

// A boost that no longer leads to a jump is hollow, and the suggested one is a dashed ring.
pub view Boosts(duckling: Duckling) {
  for bar, courage in duckling.boosts {
    if viewport.shown.has(bar) {
      is_idle = not nest.song.scenes[bar].has_jumped(duckling.name)
      <Badge
        kind={if is_idle { :idle } else { :given }}
        boost={Boost { name: duckling.name, bar, courage }}
      />
    }
  }
  if nest.suggestion is some(boost)
      and boost.name == duckling.name
      and viewport.shown.has(boost.bar) {
    <Badge kind={:suggested} boost={boost}/>
  }
}

pub type BadgeKind = given | idle | suggested | offered

pub view Badge(kind: BadgeKind, boost: Boost) {
  live x = across(F64(boost.bar) + 0.5)

  <g class="badge-{kind.name}">
    <circle cx="{@x}%" cy={lane_middle(boost.name)} r="10"/>
    <text x="{@x}%" y={lane_middle(boost.name) + 4}>"+{boost.courage}"</text>
  </g>
}
