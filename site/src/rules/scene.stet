// Where everyone is during one bar, and how that decides the next.
import ./duckling { Bar, Crowd, Duckling, Name, Stay, find }

// A swim or a rest holds which of its bars this is, counted from 1.
pub type Place = waiting | swimming(Stay) | resting(Stay)

// Places are kept by name, so a scene has no trace of the order in which the brood is listed.
pub data Scene { places: List<Place> } where places.size == Name.all.size

pub fn all_waiting() -> Scene {
  claim every name: Name { result.place_of(name) == :waiting }

  Scene { places: List.filled(Name.all.size, Place.waiting) }
}

pub fn Scene.place_of(self, name: Name) -> Place { @places[Int(name)] }

pub fn Scene.is_swimming(self, name: Name) -> Bool { @place_of(name) is :swimming(_) }

pub fn Scene.has_jumped(self, name: Name) -> Bool { @place_of(name) == :swimming(1) }

pub fn Scene.swimmers(self) -> List<Name> { Name.all.filter(name => @is_swimming(name)) }

pub fn Scene.has_sound(self) -> Bool { Name.all.any(name => @is_swimming(name)) }

pub fn Scene.has_jump(self) -> Bool { Name.all.any(name => @has_jumped(name)) }

// How many of those that the duckling watches are in the pond.
pub fn Scene.seen_by(self, duckling: Duckling) -> Size {
  duckling.watches.count(name => @is_swimming(name))
}

// Whether the duckling is free to jump in the bar after this one.
pub fn Scene.is_ready(self, duckling: Duckling) -> Bool {
  match @place_of(duckling.name) {
    :waiting => true
    :swimming(_) => false
    :resting(bars) => bars >= duckling.rest_bars
  }
}

// How much more courage the duckling would need to jump in `bar`, which follows this scene.
pub fn Scene.shortfall(self, duckling: Duckling, bar: Bar) -> Crowd {
  max(0, duckling.needs - duckling.boost_in(bar) - @seen_by(duckling))
}

pub fn Scene.next_place(self, duckling: Duckling, bar: Bar) -> Place {
  match @place_of(duckling.name) {
    :swimming(bars) if bars < duckling.swim_bars => :swimming(bars + 1)
    :swimming(_) => :resting(1)
    :resting(bars) if bars < duckling.rest_bars => :resting(bars + 1)
    :resting(_) | :waiting => if @shortfall(duckling, bar) == 0 { :swimming(1) } else { :waiting }
  }
}

// The scene in `bar`, which follows this one. A name that isn't in the brood waits for ever.
pub fn Scene.next(self, ducklings: [Duckling], bar: Bar) -> Scene {
  claim every name: Name {
    result.place_of(name) == @next_place_of(ducklings, name, bar)
  }

  Scene { places: Name.all.map(name => @next_place_of(ducklings, name, bar)) }
}

pub fn Scene.next_place_of(self, ducklings: [Duckling], name: Name, bar: Bar) -> Place {
  duckling = find(ducklings, name) else return :waiting
  @next_place(duckling, bar)
}
