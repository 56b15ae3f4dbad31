// Two digits as they were written, either of which may be X.

type Numeral = u8 where it is '0'..='9' | 'X'
pub type TwoDigits = Int where 0 <= it <= 99

pub data Pair { tens: Numeral, ones: Numeral }

Pair is Shown {
  fn text(self) -> Text { "{Char(@tens)}{Char(@ones)}" }
}

pub type End = first | last

pub fn End.opposite(self) -> End {
  if self is :first { :last } else { :first }
}

pub fn Pair.read(tens: u8, ones: u8) -> Pair? {
  Pair { tens: try Numeral.of(tens), ones: try Numeral.of(ones) }
}

// The first or last wanted number of those that fit, up to `limit`.
pub fn Pair.find(self, end: End, limit: TwoDigits, is_wanted: fn(TwoDigits) -> Bool) -> TwoDigits? {
  claim if result is some(found) { @fits(found) and found <= limit and is_wanted(found) }
  claim every other: TwoDigits {
    if @fits(other) and other <= limit and is_wanted(other) {
      result is some(found) and end.reaches(found, other)
    }
  }

  (lowest, highest) = (@filled_with('0'), min(@filled_with('9'), limit))
  var number: Int = if end is :first { lowest } else { highest }
  while lowest <= number <= highest {
    decreases if end is :first { highest - number } else { number - lowest }

    if (@ones == 'X' or number % 10 == @ones - '0') and is_wanted(number) { return number }
    number += if end is :first { 1 } else { -1 }
  }

  none
}

fn Pair.filled_with(self, digit: u8) -> TwoDigits {
  tens = if @tens == 'X' { digit } else { @tens }
  ones = if @ones == 'X' { digit } else { @ones }
  Int(tens - '0') * 10 + Int(ones - '0')
}

pub spec fn Pair.fits(self, number: Int) -> Bool {
  (@tens == 'X' or Int(@tens) == Int('0') + number / 10)
    and (@ones == 'X' or Int(@ones) == Int('0') + number % 10)
}

// `found` is at least as near to this end as `other` is.
pub spec fn End.reaches(self, found: Int, other: Int) -> Bool {
  if self is :first { found <= other } else { found >= other }
}
