// Lengths of time, and the note values that stand for them.

// Time is counted in whole ticks, so that sums are exact. With 24 to a quarter note, both
// thirty-second notes and triplets come out whole.
pub const ticks_per_quarter = 24

pub type Ticks = Int where it >= 1

pub table Shape | flags: Int | label: Str {
  whole         | 0          | "whole"
  half          | 0          | "half"
  quarter       | 0          | "quarter"
  eighth        | 1          | "eighth"
  sixteenth     | 2          | "sixteenth"
  thirty_second | 3          | "thirty-second"
  sixty_fourth  | 4          | "sixty-fourth"
}

pub type Form = plain | dotted | triplet

// Every value that one symbol can show, from the longest to the shortest. The last is a single
// tick, so any length at all can be written by tying some of these together.
pub table Value         | ticks: Ticks | shape: Shape   | form: Form {
  dotted_whole          | 144          | :whole         | :dotted
  whole                 | 96           | :whole         | :plain
  dotted_half           | 72           | :half          | :dotted
  half                  | 48           | :half          | :plain
  dotted_quarter        | 36           | :quarter       | :dotted
  triplet_half          | 32           | :half          | :triplet
  quarter               | 24           | :quarter       | :plain
  dotted_eighth         | 18           | :eighth        | :dotted
  triplet_quarter       | 16           | :quarter       | :triplet
  eighth                | 12           | :eighth        | :plain
  dotted_sixteenth      | 9            | :sixteenth     | :dotted
  triplet_eighth        | 8            | :eighth        | :triplet
  sixteenth             | 6            | :sixteenth     | :plain
  triplet_sixteenth     | 4            | :sixteenth     | :triplet
  thirty_second         | 3            | :thirty_second | :plain
  triplet_thirty_second | 2            | :thirty_second | :triplet
  triplet_sixty_fourth  | 1            | :sixty_fourth  | :triplet
}

// The ticks are what a musician would read from the symbol: each shape is half as long as the one
// before it, a dot adds half, and three triplets take the time of two.
claim every value: Value {
  value.ticks * (1 << Int(value.shape)) * 3
    == ticks_per_quarter * match value.form {
      :plain => 12
      :dotted => 18
      :triplet => 8
    }
}

pub fn Value.label(self) -> Text {
  if @form is :plain { @shape.label } else { "{@form.name} {@shape.label}" }
}

// A length in the unit that it's typed in, such as "1½ quarters".
pub fn in_quarters(ticks: Int) -> Text {
  (quarters, rest) = (ticks / ticks_per_quarter, ticks % ticks_per_quarter)
  if rest == 0 { return quarters.with_noun("quarter", "quarters") }
  fraction = fraction_sign(rest) else " {rest}/{ticks_per_quarter}"
  if quarters == 0 { "{fraction.trim()} of a quarter" } else { "{quarters}{fraction} quarters" }
}

table fraction_sign(ticks: Int) -> Text? {
  3    => "⅛"
  4    => "⅙"
  6    => "¼"
  8    => "⅓"
  9    => "⅜"
  12   => "½"
  16   => "⅔"
  18   => "¾"
  else => none
}

expect [48, 8, 47].map(in_quarters) == ["2 quarters", "⅓ of a quarter", "1 23/24 quarters"]
expect Value.all.sorted_by(value => -value.ticks) == Value.all
expect Value.dotted_half.label() == "dotted half"
expect Shape.all.all(shape => shape.label == shape.name.replace("_", "-"))
expect [3, 4, 6, 8, 9, 12, 16, 18].filter_map(fraction_sign).join("") == "⅛⅙¼⅓⅜½⅔¾"
