// The normal spelling of a date. It's made by editing what the archivist wrote, and not by printing
// a parsed value, so there's nowhere for a new digit to come from.

const marks_and_spaces = ascii_set("?~% \t\r\n")
const spaces = ascii_set(" \t\r\n")

// Drops the spaces around each date and before its mark, writes x as X, and merges a run of marks
// into one. The result needn't be a valid date.
pub fn normalize(text: Str) -> Text {
  claim is_faithful(result, text)

  (start, rest) = text.cut('/')
  end = rest else return normalize_date(text)
  "{normalize_date(start)}/{normalize_date(end)}"
}

fn normalize_date(text: Str) -> Text {
  claim substance(result.bytes) == substance(text.bytes)
  claim has_same_doubt(result.bytes, text.bytes)
  claim result.has('/') == text.has('/')

  unmarked = text.trim_end_chars(marks_and_spaces)
  marks = text[unmarked.size..]
  date = unmarked.trim_start_chars(spaces)
  capitals = date.upper_ascii()
  merged = mark(marks.has('?') or marks.has('%'), marks.has('~') or marks.has('%'))

  spec indent = unmarked.bytes[..unmarked.size - date.size]
  prove text.bytes == indent + date.bytes + marks.bytes
  prove substance(indent) == []
  prove substance(marks.bytes) == []
  prove substance(merged.bytes) == []
  prove substance(text.bytes) == substance(date.bytes)
  proof capitals_keep_substance(date.bytes, capitals.bytes)
  prove has_same_doubt(capitals.bytes, date.bytes)
  prove has_same_doubt(merged.bytes, marks.bytes)
  prove has_same_doubt(indent, [])

  capitals + merged
}

table mark(is_uncertain: Bool, is_approximate: Bool) -> Str {
  false | false => ""
  true  | false => "?"
  false | true  => "~"
  true  | true  => "%"
}

// The digits are the same, and each end of an interval has the doubt that it was written with.
pub spec fn is_faithful(normal: Str, written: Str) -> Bool {
  substance(normal.bytes) == substance(written.bytes)
    and has_same_doubt(normal.cut('/').0.bytes, written.cut('/').0.bytes)
    and has_same_doubt((normal.cut('/').1 else "").bytes, (written.cut('/').1 else "").bytes)
}

// Everything but the spaces and marks, in capitals: each digit, X, hyphen and slash, in order.
spec fn substance(text: [u8]) -> [u8] {
  text.filter(c => c is not ' ' | '\t' | '\r' | '\n' | '?' | '~' | '%').map(c => c.upper_ascii())
}

spec fn has_same_doubt(a: [u8], b: [u8]) -> Bool {
  (a.has('?') or a.has('%')) == (b.has('?') or b.has('%'))
    and (a.has('~') or a.has('%')) == (b.has('~') or b.has('%'))
}

proof fn capitals_keep_substance(text: [u8], capitals: [u8]) {
  require capitals.size == text.size
  require every i in 0..text.size { capitals[i] == text[i].upper_ascii() }

  claim substance(capitals) == substance(text)

  if text.size > 0 {
    last = text.size - 1
    capitals_keep_substance(text[..last], capitals[..last])
    prove text == text[..last] + [text[last]]
    prove capitals == capitals[..last] + [capitals[last]]
  }
}
