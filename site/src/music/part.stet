// A one-bar part, written with a character for each step: a row from 1 to 8, or a dot for silence.

pub const steps = 16
pub const rows = 8

pub type Step = Int where 0 <= it < steps
pub type Row = Int where 1 <= it <= rows
pub type Part = Text where it.size == steps and it.bytes.all(mark => mark is '.' | '1'..='8')

pub const silence: Part = "................"

pub fn row_at(part: Part, step: Step) -> Row? { Row.of(Int(part[step]) - '0') }

// Puts a step's note on this row, or takes it away if it's there already.
pub fn toggled(part: Part, step: Step, row: Row) -> Part {
  mark = if row_at(part, step) == row { "." } else { "{row}" }
  part[..step] + mark + part[step + 1..]
}

// How many steps there are from this one to the next note, going round the end of the bar.
pub fn room_after(part: Part, step: Step) -> Int {
  for gap in 1..steps {
    if row_at(part, (step + gap) % steps) is not none { return gap }
  }

  steps
}
