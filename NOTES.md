# Notes

## Open questions about the spec
None.

## Rules that must always hold
1. An entry is a conflict exactly when the burial's latest possible day is before the death's
   earliest. A date with X stands for exactly the real days that agree with its digits. So if the
   two could be in order, or on the same day, it's never a conflict.
2. An entry is late exactly when I give `--within DAYS`, and the burial's earliest possible day is
   more than DAYS days after the death's latest. If it could be in time, it's never late.
3. An uncertain or approximate date proves nothing unless I've said how much leeway it gets. If I
   haven't, an entry that only a mark keeps from being late always gets a note.
4. No entry is both late and a conflict. `--within` changes neither the conflicts nor the normalized
   register.
5. An impossible date in a supported form is reported with its location and the reason, whatever
   else is wrong with the entry's dates. One that a real day agrees with is never called impossible.
6. Seasons, times of day and years beyond four digits are reported as unsupported, and never
   guessed at.
7. Normalizing never drops a mark of doubt, and never invents, loses or changes a digit or an X,
   even when only one digit could stand for that X.
8. Every entry comes back, in order. Whatever isn't a valid date comes back just as I wrote it.
9. `--any-digit` changes nothing for a register whose Xs all stand where they may without it.
10. If bare ditto marks join lines of my register into one entry or into its header, in whichever
    columns and however many rows apart, I'm told where, and the exit code is never 0. That holds
    only within [the limits that README.md gives](README.md#ditto-marks).
11. When broken quoting stops the run, I'm told the line on which the broken row starts.

Rules 1 to 6 are about entries whose dates can be told apart. One with a suspected ditto, or with
more or fewer cells than the header, is reported for that alone, and is neither checked nor changed.

## Other rules that a user would notice

### Dates
- A blank date gets a note, and isn't a problem.
- A missing leading zero is reported, and never added, since the `1` of `1850-03-1` may be what is
  left of `12`.
- A minus sign means the year -0001 or earlier, so `-0000-03-1X` is malformed. But a season is
  called a season in any year, even `-0000`.
- An unsupported date isn't checked any further, so `1850-02-30T10:00` isn't called impossible.
  Without `--any-digit`, nor is `185X-13`, whose reason names that option.
- Text that begins with `[` or `{` is called a set only if it has a digit, and no English letter but
  X in either case. Text after a date and a space is called a time only if it has a colon between
  two digits. Each side of a slash is judged by itself. The rest is malformed, as other words are:
  `[illegible]` is told what's expected, and `[illégible]` that EDTF doesn't use a character in it.

### Dates with X
- A date with X may have a mark (`185X?`), and may be an end of an interval (`1850-03-XX/1850-04`).
- A date that needs `--any-digit` and has no real day is told the first of README.md's three reasons
  that's true. The reason never shows a digit in place of an X.
- The note on a single reading keeps the date's mark, and only the date's own digits count. Each
  such end of an interval has its own note, even if the two are the same, and a refused cell has
  none. These notes come before the cell's other note and the entry's conflict.

### Intervals and leeway
- An interval needs a date at one end at least, so `../..` is malformed.
- The dual year `1699/1700` is an interval of two years.
- An interval is impossible if its end definitely precedes its start, by the same rule as a
  conflict. If that depends on a leeway that wasn't given, it's accepted with a note.
- If both ends of an interval have a problem, each is reported. A reason that they share is given
  once.
- A marked date gets the same leeway whatever its precision and whichever its mark. `%` gets it
  once.
- A mark on one end of an interval doesn't loosen the other. A death in `1850-03-10/1850-03-20~` is
  on 10 March at the earliest, so it can prove a conflict with no leeway given.

### The file
- A row whose cells are all blank is kept, and is neither the header nor an entry, even if one of
  them holds a line break.
- The header's `death` and `burial` may be in any case, and each must appear just once. If one is
  missing, the message quotes the first cell that contains its name, in any case.
- A header gets just one complaint: a suspected ditto comes first, then `death`, then `burial`.
- Broken CSV quoting, or text that isn't UTF-8, stops the run with its line number, and no register
  is printed. Entries that earlier ditto marks joined are reported once that's mended.
- Broken quoting includes a CR with no LF after it, outside quotes, and a quote that's never closed,
  as an odd number of bare ditto marks leaves. That quote is found on the line where it opens, which
  may be below its row's first line.

### The command line and the report
- The DAYS of `--leeway` or `--within` is a bad command line if it's 2^63 or more.
- A report's line number is that of the line on which the entry starts. It quotes a refused date as
  it was written, and a valid one as it was normalized. It gives DAYS in plain digits, as in
  `1000 days`.
