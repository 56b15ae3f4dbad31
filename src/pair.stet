// Two digits as they were written, either of which may be X.

type Numeral = u8 where it is '0'..='9' | 'X'
pub type TwoDigits = Int where 0 <= it <= 99

pub data Pair { tens: Numeral, ones: Numeral }

Pair is Shown {
  fn text(self) -> Text { "{Char(@tens)}{Char(@ones)}" }
}

pub type End = first | last

pub fn End.opposite(self) -> End {
  if self is :first { :last } else { :first }
}

pub fn Pair.read(tens: u8, ones: u8) -> Pair? {
  Pair { tens: try Numeral.of(tens), ones: try Numeral.of(ones) }
}

// The first or last wanted number of those that fit, up to `limit`.
pub fn Pair.find(self, end: End, limit: TwoDigits, is_wanted: fn(TwoDigits) -> Bool) -> TwoDigits? {
  (lowest, highest) = (@filled_with('0'), min(@filled_with('9'), limit))
  var number: Int = if end is :first { lowest } else { highest }
  while lowest <= number <= highest {
    if (@ones == 'X' or number % 10 == @ones - '0') and is_wanted(number) { return number }
    number += if end is :first { 1 } else { -1 }
  }

  none
}

fn Pair.filled_with(self, digit: u8) -> TwoDigits {
  tens = if @tens == 'X' { digit } else { @tens }
  ones = if @ones == 'X' { digit } else { @ones }
  Int(tens - '0') * 10 + Int(ones - '0')
}
