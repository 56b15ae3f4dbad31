# Notes

## Open questions about the spec
None.

## Rules that must always hold
1. A burial is flagged exactly when its latest possible day is before the earliest possible day of
   death. If the two could be in order, or on the same day, it's never flagged.
2. An uncertain or approximate date proves nothing unless I've said how much leeway it gets.
3. Normalizing never drops a mark of doubt, and never invents, loses or changes a digit or an X.
4. An impossible date in a supported form is reported with its location and the reason, whatever
   else is wrong with the entry's dates. A real one is never called impossible.
5. Seasons, times of day and years beyond four digits are reported as unsupported, and never
   guessed at.
6. Every entry comes back, in order. Whatever isn't a valid date comes back just as I wrote it.
7. If bare ditto marks join lines of my register into one entry or into its header, in whichever
   columns and however many rows apart, I'm told where, and the exit code is never 0. That holds
   only if the quote that opens the join is followed, after any spaces or tabs, by a comma or the
   end of its line. With anything else after it, as in `" Smith`, `"?`, `"""` or a quote before a
   no-break space, the lines may pass as one row, with exit code 0. Lines that join into a row of
   blank cells pass too.
8. The ditto rule makes no difference to the output, report or exit code of a register that has no
   suspected ditto.
9. With `--any-digit`, a date with X is judged by exactly the real days that agree with its digits.
   It's impossible only if there are none, and an entry is never flagged if some way of filling in
   its Xs would put it in order.
10. Every X comes back as an X, even when only one digit could stand there.
11. `--any-digit` changes nothing for a register whose Xs all stand where they may without it.
12. With `--within DAYS`, an entry is late exactly when the burial's earliest possible day is more
    than DAYS days after the death's latest possible day. If it could be in time, it's never late.
13. No entry is both late and a conflict, and `--within` never adds or removes a conflict.
14. `--within` never changes the normalized register.
15. Without `--within`, no entry is late, and the output, report and exit code owe nothing to it.
16. When broken quoting stops the run, I'm told the line on which the broken row starts.
17. With `--within` and no `--leeway`, an entry that only a mark keeps from being late always gets a
    note.

Rules 1, 4, 5, 9, 12 and 17 are about entries whose dates can be told apart. One with a suspected
ditto, or with more or fewer cells than the header, is reported for that alone, and is neither
checked nor changed.

## Other rules that a user would notice
- Dates are Gregorian. So `1700-02-29` is impossible, a death on `1749-12-28` with a burial on
  `1749-01-02` is a conflict, and the dual year `1699/1700` is an interval of two years.
- Without `--any-digit`, X stands only for the last one or two digits of a lone year, or for a whole
  month or day. So `1850-03-1X`, `185X-03` and `1850-2X` are left as written, and reported as
  unsupported with a reason that names the option.
- An unsupported date isn't checked any further, so `1850-02-30T10:00` isn't called impossible.
  Without `--any-digit`, nor is `185X-13`, and a death on `1850-03-1X` with a burial in `1840` isn't
  called a conflict.
- Text that begins with `[` or `{` is called a set only if it has a digit, and no English letter but
  X in either case. Text after a date and a space is called a time only if it has a colon between
  two digits. Each side of a slash is judged by itself. The rest is malformed, as other words are:
  `[illegible]` is told what's expected, and `[illégible]` that EDTF doesn't use a character in it.
- With `--any-digit`, any digit may be X. A date's earliest and latest possible days are the first
  and last real days that agree with its digits.
- A minus sign means the year -0001 or earlier. So `-00X0` ends in -0010, and `-0000-03-1X` is
  malformed.
- With `--any-digit`, a month of `2X`, `3X` or `4X` with no day after it is a season, in any year,
  even `-0000`. Any other X in a month stands only for the months 01 to 12.
- A date that needs `--any-digit` and has no real day is told the first of these that's true: no
  month fits, no month that fits ever has such a day, or no leap year fits. The reason never shows a
  digit in place of an X.
- A date whose Xs can be filled in just one way gets a note with that reading and its mark. Only its
  own digits count. Each such end of an interval has its own note, even if the two are the same, and
  a refused cell has none. These notes come before the cell's other note and the entry's conflict.
- A date with X may have a mark (`185X?`), and may be an end of an interval (`1850-03-XX/1850-04`).
- Leeway is one number of days, on each side of a marked date, whatever its precision and whichever
  its mark. `%` gets it once.
- A mark on one end of an interval doesn't loosen the other. A death in `1850-03-10/1850-03-20~` is
  on 10 March at the earliest, so it can prove a conflict with no leeway given.
- A missing leading zero is reported, and never added, since the `1` of `1850-03-1` may be what is
  left of `12`.
- A blank date gets a note, and isn't a problem. An entry with a blank or refused date isn't
  checked for a conflict, or for a late burial.
- A late burial is judged by the end of the death's interval and the start of the burial's. If
  either is open or unknown, or has a mark and no leeway was given, the entry is never late. Leeway
  widens a marked date just as it does for a conflict.
- A late entry's line comes after its other lines, and counts as one other problem. It gives DAYS in
  plain digits, as in `1000 days`. So does the note that stands in its place to ask for a leeway.
- The DAYS of `--within`, like that of `--leeway`, is a bad command line if it's 2^63 or more.
- An interval is impossible if its end definitely precedes its start, by the same rule as a
  conflict. If that depends on a leeway that wasn't given, it's accepted with a note.
- An interval needs a date at one end at least, so `../..` is malformed.
- If both ends of an interval have a problem, each is reported. A reason that they share is given
  once.
- A row whose cells are all blank is kept, and is neither the header nor an entry, even if one of
  them holds a line break.
- A suspected ditto in the header is reported in place of a missing or repeated column.
- The header's `death` and `burial` may be in any case, and each must appear just once. If one is
  missing, the message quotes the first cell that contains its name, in any case. Only one column is
  complained of, and `death` comes first.
- Broken CSV quoting, or text that isn't UTF-8, stops the run with its line number, and no register
  is printed. So does an odd number of bare ditto marks, which leaves a quote open. Entries that
  earlier marks joined are reported once that's mended.
- A CR with no LF after it, outside quotes, is reported as broken quoting is. A quote that's never
  closed is found on the line where it opens, which may be below its row's first line.
- A report's line number is that of the line on which the entry starts. It quotes a refused date as
  it was written, and a valid one as it was normalized.
