// One line of a wheel file, which has a name and its values, and the mistakes that it may have.

// `line` is none if the fault isn't on any one line.
pub data Mistake { line: Int?, message: Text }

// A value as it was written.
pub data Word { line: Int, text: Text }

pub data Line { number: Int, name: Str, words: List<Word> }

// How many values a field has. A `per_side` field may give one value for both sides, and a
// `per_spoke` or `pairs` field may go on over several lines.
pub type Shape = single | per_side | per_spoke | pairs

// These are there to catch a wrong unit, and are meant to be wide enough for any bicycle.
pub data Bounds { low: F64, high: F64, unit: Str }

// Returns none if the line has nothing but a comment.
pub fn Line.of(number: Int, text: Str) -> Line? {
  words = text.cut('#').0.words().list()
  name = try words.first()
  Line { number, name, words: words[1..].map(word => Word { line: number, text: word }) }
}

pub fn Line.mistake(self, message: Str) -> Mistake { Mistake { line: @number, message } }

// `is_repeated` says whether an earlier line had the same name.
pub fn Line.check_shape(self, shape: Shape, is_repeated: Bool) {
  if is_repeated and shape is :single | :per_side { fail @mistake("{@name} is given twice") }

  (fits, expected) = match shape {
    :single => (@words.size == 1, "one number")
    :per_side => (1 <= @words.size <= 2, "one number, or two for left and right")
    :per_spoke => (@words.size >= 1, "a number for each spoke")
    :pairs => (@words.size >= 1, "pairs of a reading and its newtons")
  }

  if not fits { fail @mistake("{@name} takes {expected}") }
}

// `name` is that of the word's field.
pub fn Word.mistake(self, name: Str, fault: Str) -> Mistake {
  Mistake { line: @line, message: "{name}: {@text} {fault}" }
}

pub fn Word.number(self, name: Str, bounds: Bounds) -> F64 {
  claim if succeeds { bounds.low <= result <= bounds.high }

  number = @text.to_float() else fail @mistake(name, "isn't a number such as 12 or 0.5")
  if not (bounds.low <= number <= bounds.high) {
    fail @mistake(name, "is outside {bounds.low} to {bounds.high}{bounds.unit}")
  }

  number
}

// Says that a field has the wrong number of values for the wheel. `given` is how many, in words.
pub fn miscount(name: Str, given: Str, spoke_count: Int) -> Text {
  "{name} has {given} for {spoke_count} spokes"
}
