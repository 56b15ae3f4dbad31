// One EDTF date with its mark of doubt, read from its normal spelling.
import ./diagnosis
import ./period { Period }
import ./problem { Problem }

// A date is doubtful if it's marked as uncertain, approximate or both.
pub data Date { period: Period, is_doubtful: Bool }

pub fn Date.read(text: Str) -> Date fails Problem {
  // No mark is overlooked, wherever it stands.
  claim if succeeds {
    result.is_doubtful == (text.has('?') or text.has('~') or text.has('%'))
  }

  is_doubtful = text.bytes.last() is some('?' | '~' | '%')
  unmarked = if is_doubtful { text[..text.size - 1] } else { text }
  period = Period.read(unmarked) catch problem { fail diagnosis.diagnose(unmarked, problem) }
  Date { period, is_doubtful }
}
