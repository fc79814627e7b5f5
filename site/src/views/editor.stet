// The panel in which one duckling at a time is given its rule and its part.
import icons { Icon }
import widgets/tabs
import ../state/nest
import ./boost_editor { BoostEditor }
import ./figure { Duck }
import ./part_editor { PartEditor }
import ./rule_editor { RuleEditor }
import ./words

fn remove_selected() {
  name = nest.selected.name
  nest.change(brood => brood.remove(name))
}

pub view Editor() {
  <aside class="editor" aria-label="Ducklings">
    <div class="roll" tabindex="-1">
      <tabs.Tabs
        id="ducklings"
        class="faces"
        aria-label="Ducklings"
        items={nest.brood.names()}
        selected={nest.selected.name}
        on.select={nest.select(value)}
      >
        view label(name) {
          <svg class="face duck-{name.name}" viewBox="-33 -73 74 76" aria-hidden="true">
            <Duck activity={:waiting}/>
          </svg>
          <span class="sr-only">{name.label}</span>
        }
      </tabs.Tabs>
      if nest.brood.free_name() is not none {
        <button
          class="icon"
          aria-label="Hatch a duckling"
          data-tip="Hatch a duckling"
          on.click={nest.hatch()}
        >
          <Icon name={icons.egg}/>
        </button>
      }
    </div>
    <tabs.Panel id="ducklings" class="sheet duck-{nest.selected.name.name}">
      <header>
        <h2>{nest.selected.name.label}</h2>
        <button
          class="ghost small"
          disabled={nest.brood.ducklings.size == 1}
          on.click={remove_selected()}
        >
          "Let {nest.selected.name.label} go"
        </button>
      </header>
      <p class="rule">{words.rule(nest.selected)}</p>
      <RuleEditor duckling={nest.selected}/>
      <BoostEditor duckling={nest.selected}/>
      <PartEditor duckling={nest.selected}/>
    </tabs.Panel>
  </aside>
}
