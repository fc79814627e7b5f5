// The controls for whom a duckling watches, how many it needs, and how long it swims and rests.
import ../rules/duckling { Crowd, Duckling, Stay, longest_stay }
import ../state/nest

pub view RuleEditor(duckling: Duckling) {
  <Watches duckling={duckling}/>
  <Count
    name="needs"
    label="Needs"
    unit="swimmer"
    from={0}
    to={duckling.watches.size}
    count={duckling.needs}
    on.pick={nest.change_selected(it => it.needs = Crowd(value))}
  />
  <Count
    name="swims"
    label="Swims"
    unit="bar"
    from={1}
    to={longest_stay}
    count={duckling.swim_bars}
    on.pick={nest.change_selected(it => it.swim_bars = Stay(value))}
  />
  <Count
    name="rests"
    label="Rests"
    unit="bar"
    from={1}
    to={longest_stay}
    count={duckling.rest_bars}
    on.pick={nest.change_selected(it => it.rest_bars = Stay(value))}
  />
}

view Watches(duckling: Duckling) {
  live others = nest.brood.names().filter(name => name != duckling.name)

  <div class="setting" role="group" aria-label="Watches">
    <span>"Watches"</span>
    <div class="chips">
      if @others.is_empty() {
        <small>"There's nobody else yet. Hatch one with the egg."</small>
      }
      for name in @others {
        <label class="watch duck-{name.name}">
          <input
            type="checkbox"
            aria-label="Watches {name.label}"
            checked={duckling.watches.has(name)}
            on.change={nest.change_selected(it => it.toggle_watch(name))}
          />
          {name.label}
        </label>
      }
    </div>
  </div>
}

// A row of numbers to pick from, which is filled up to the one that's picked.
view Count(name: HtmlName, label: Str, unit: Str, from: Int, to: Int, count: Int, on.pick: Int) {
  <div class="setting" role="radiogroup" aria-label={label}>
    <span>{label}<small>"{unit}s"</small></span>
    <div class="numbers">
      for number in from..=to {
        <label class="pick" class.below={number < count}>
          <input
            type="radio"
            name={name}
            aria-label="{label} {number.with_noun(unit, "{unit}s")}"
            checked={number == count}
            on.change={on.pick(number)}
          />
          {number}
        </label>
      }
    </div>
  </div>
}
