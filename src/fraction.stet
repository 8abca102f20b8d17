// The fraction of a table that's left empty. It's kept exact, since as a float, 0.29 of 100 slots
// would come to 28.

// A number that's at least 0 and less than 1.
pub data Fraction { numerator: Int, denominator: Int } where 0 <= numerator < denominator

pub Fraction is Shown {
  fn text(self) -> Text { "{@numerator}/{@denominator}" }
}

pub Fraction is FromText {
  // An Int holds 18 decimal places, and a percent sign takes two of them.
  misfit = "must be at least 0 and less than 1, written like 1/1000, 0.001 or 0.1%, with up to 16 digits in a number"

  fn read(text: Str) -> Fraction? {
    (numerator, denominator) = try read_ratio(text)
    if not (0 <= numerator < denominator) { return none }
    Fraction { numerator, denominator }
  }
}

// A fraction, and the way that the student typed it.
pub data TypedFraction { text: Text, value: Fraction }

pub data FractionList { items: List<TypedFraction> }

pub FractionList is Shown {
  fn text(self) -> Text { @items.map(item => item.text).join(",") }
}

pub FractionList is FromText {
  misfit = "takes fractions with commas between them, and each {Fraction.misfit}. "
    + "A comma always separates two fractions, so write 1/10000 and not 1/10,000, "
    + "and none may begin with 0 and then another digit"

  fn read(text: Str) -> FractionList? {
    var items = List<TypedFraction>()
    for typed in text.split(',') {
      // This catches the 000 in 1/10,000. The 500 in 1/2,500 is refused for being too large.
      if typed.bytes is ['0', '0'..='9', ..] { return none }
      items.push(TypedFraction { text: typed, value: try Fraction.read(typed) })
    }

    FractionList { items }
  }
}

// Returns this fraction of a whole number, rounded down.
pub fn Fraction.share_of(self, whole: Size) -> Size {
  claim result * @denominator <= whole * @numerator < (result + 1) * @denominator

  whole.mul_div(@numerator, @denominator, :floor) else panic("a share is at most the whole")
}

pub fn Fraction.share_rounded_up(self, whole: Size) -> Size {
  whole.mul_div(@numerator, @denominator, :ceiling) else panic("a share is at most the whole")
}

fn read_ratio(text: Str) -> (Int, Int)? {
  if text.cut('/') is (above, some(below)) {
    return (try above.parse_digits(10), try below.parse_digits(10))
  }

  percent = text.strip_suffix("%") else return read_decimal(text)
  (numerator, denominator) = try read_decimal(percent)
  (numerator, try denominator.checked_mul(100))
}

fn read_decimal(text: Str) -> (Int, Int)? {
  (whole, after_point) = text.cut('.')
  places = after_point else ""
  (try "{whole}{places}".parse_digits(10), try Int(10).checked_pow(places.size))
}
