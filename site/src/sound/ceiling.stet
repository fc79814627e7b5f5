// Rounds off the peaks that get past the mixer's limiter. A recording can be turned down as a
// whole, but sound that's played as it's made can't.
import browser

// Out of 1, a sample is left alone up to `knee`, and never goes past `highest`.
const knee = 0.9
const highest = 0.98

// The curve covers samples up to this loud, and any louder one gets the value at its end.
const reach = 2.0
const points_each_way = 200

// Gives a node whose sound goes to the loudspeaker, and can't clip.
pub fn of(context: BaseAudioContext) -> GainNode {
  input = GainNode(context, gain: 1.0 / reach)
  shaper = WaveShaperNode(context, curve: curve())
  input.connect(shaper)
  shaper.connect(context.destination)
  input
}

fn curve() -> List<F64> {
  List.filled_by(2 * points_each_way + 1, at => {
    rounded_off(reach * F64(at - points_each_way) / F64(points_each_way))
  })
}

fn rounded_off(sample: F64) -> F64 {
  if sample.abs() <= knee { return sample }
  level = knee + (highest - knee) * ((sample.abs() - knee) / (highest - knee)).tanh()
  if sample < 0.0 { -level } else { level }
}
