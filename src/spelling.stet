// The normal spelling of a date. It's made by editing what the archivist wrote, and not by printing
// a parsed value, so there's nowhere for a new digit to come from.

const marks_and_spaces = ascii_set("?~% \t\r\n")
const spaces = ascii_set(" \t\r\n")

// Drops the spaces around each date and before its mark, writes x as X, and merges a run of marks
// into one. The result needn't be a valid date.
pub fn normalize(text: Str) -> Text {
  claim result.bytes == normal_spelling(text.bytes)
  claim is_faithful(result, text)

  (start, rest) = text.cut('/')
  end = rest else return normalize_date(text)
  proof substance_of_interval(start.bytes, end.bytes)
  "{normalize_date(start)}/{normalize_date(end)}"
}

fn normalize_date(text: Str) -> Text {
  claim result.bytes == normal_date(text.bytes)
  claim substance(result.bytes) == substance(text.bytes)
  claim is_same_date(result.bytes, text.bytes)
  claim result.has('/') == text.has('/')

  unmarked = text.trim_end_chars(marks_and_spaces)
  marks = text[unmarked.size..]
  date = unmarked.trim_start_chars(spaces)
  capitals = date.upper_ascii()
  merged = mark(marks.has('?') or marks.has('%'), marks.has('~') or marks.has('%'))

  spec indent = unmarked.bytes[..unmarked.size - date.size]
  prove text.bytes == indent + date.bytes + marks.bytes
  prove substance(indent) == []
  prove substance(marks.bytes) == []
  prove substance(text.bytes) == substance(date.bytes)
  proof capitals_keep_substance(date.bytes, capitals.bytes)
  prove has_same_doubt(capitals.bytes, date.bytes)
  prove has_same_doubt(merged.bytes, marks.bytes)
  prove has_same_doubt(indent, [])
  prove without_ending(text.bytes) == unmarked.bytes
  prove body(text.bytes) == date.bytes
  prove capitals.bytes == in_capitals(date.bytes)
  prove without_ending(capitals.bytes + merged.bytes) == capitals.bytes
  prove body(capitals.bytes + merged.bytes) == capitals.bytes
  prove in_capitals(capitals.bytes) == capitals.bytes

  capitals + merged
}

table mark(is_uncertain: Bool, is_approximate: Bool) -> Str {
  false | false => ""
  true  | false => "?"
  false | true  => "~"
  true  | true  => "%"
}

pub spec fn normal_spelling(text: [u8]) -> [u8] {
  (start, rest) = text.cut('/')
  if rest is some(end) { normal_date(start) + ['/'] + normal_date(end) } else { normal_date(text) }
}

spec fn normal_date(text: [u8]) -> [u8] {
  opaque
  in_capitals(body(text)) + one_mark(ending(text))
}

spec fn one_mark(marks: [u8]) -> [u8] {
  if marks.has('%') or (marks.has('?') and marks.has('~')) { return ['%'] }
  if marks.has('?') { ['?'] } else if marks.has('~') { ['~'] } else { [] }
}

// What normalizing must never do, whatever spelling it aims for. The digits are the same, and at
// each end of an interval, so are the doubt and the places of the spaces and marks inside the date.
pub spec fn is_faithful(normal: Str, written: Str) -> Bool {
  substance(normal.bytes) == substance(written.bytes)
    and is_same_date(normal.cut('/').0.bytes, written.cut('/').0.bytes)
    and is_same_date((normal.cut('/').1 else "").bytes, (written.cut('/').1 else "").bytes)
}

spec fn is_same_date(a: [u8], b: [u8]) -> Bool {
  opaque
  in_capitals(body(a)) == in_capitals(body(b))
    and has_same_doubt(a, b)
    and has_same_doubt(ending(a), ending(b))
}

// A date is written as some spaces, a body, and an ending of marks and spaces.
spec fn body(text: [u8]) -> [u8] { without_indent(without_ending(text)) }

spec fn ending(text: [u8]) -> [u8] { text[without_ending(text).size..] }

spec fn without_indent(text: [u8]) -> [u8] {
  text[text.find_where(c => c is not ' ' | '\t' | '\r' | '\n') else text.size..]
}

spec fn without_ending(text: [u8]) -> [u8] {
  if text.find_last_where(c => c is not ' ' | '\t' | '\r' | '\n' | '?' | '~' | '%') is some(last) {
    text[..last + 1]
  } else {
    []
  }
}

spec fn in_capitals(text: [u8]) -> [u8] { text.map(c => c.upper_ascii()) }

// Everything but the spaces and marks, in capitals: each digit, X, hyphen and slash, in order.
spec fn substance(text: [u8]) -> [u8] {
  text.filter(c => c is not ' ' | '\t' | '\r' | '\n' | '?' | '~' | '%').map(c => c.upper_ascii())
}

spec fn has_same_doubt(a: [u8], b: [u8]) -> Bool {
  (a.has('?') or a.has('%')) == (b.has('?') or b.has('%'))
    and (a.has('~') or a.has('%')) == (b.has('~') or b.has('%'))
}

proof fn substance_of_interval(start: [u8], end: [u8]) {
  claim substance(start + ['/'] + end) == substance(start) + ['/'] + substance(end)
}

proof fn capitals_keep_substance(text: [u8], capitals: [u8]) {
  require capitals.size == text.size
  require every i in 0..text.size { capitals[i] == text[i].upper_ascii() }

  claim substance(capitals) == substance(text)

  if text.size > 0 {
    last = text.size - 1
    capitals_keep_substance(text[..last], capitals[..last])
    prove text == text[..last] + [text[last]]
    prove capitals == capitals[..last] + [capitals[last]]
  }
}

// Two slips that keep every digit and every mark, and still change the date.
pub proof fn joining_digits_or_moving_a_mark_is_unfaithful() {
  claim not is_faithful("1850-03-12", "1850-03-1 2")
  claim not is_faithful("1850-03?", "1850?-03")
}
