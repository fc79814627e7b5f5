import ./duckling { Duckling, Name }
import ./song { forecast }

// A duckling's first bars, with J for a jump, s for the rest of a swim, r for rest and . for
// waiting.
pub fn lane(ducklings: [Duckling], name: Name, bars: Int) -> Text {
  forecast(ducklings).scenes[1..=bars]
    .map(scene => match scene.place_of(name) {
      :waiting => "."
      :swimming(1) => "J"
      :swimming(_) => "s"
      :resting(_) => "r"
    })
    .join("")
}
