# burial-dates

Checks and normalizes the dates of a burial register, written in the Extended Date/Time Format
(EDTF), levels 0 and 1. It keeps their doubt intact, and flags burials that definitely come before
the death.

## Running it

    stet build
    tmp/main --leeway 7 example.csv > normalized.csv

The normalized register goes to standard output, and the report to standard error (add
`2> report.txt` to keep it). Don't redirect either onto the register itself.

    line 4: conflict: burial "1851-05-30" is before death "1851-06"
    line 5: impossible: death "1852-02-30": February 1852 has 29 days
    line 6: unsupported: death "1853-21": seasons aren't supported
    line 7: conflict: burial "1854-09-01" is before death "1854-09-20~"
    6 entries: 2 burials before death, 2 other problems, 0 notes

`--leeway DAYS` says how far off, either way, each uncertain or approximate date may be. Without
it those dates prove no conflict, and line 7 gets only a note that asks for it.

The exit code is 0 if there are no problems (notes don't count), 1 if there are some, 2 if the
command line or the file can't be read, and 3 if the register or the report couldn't be written.

## The register

It's a UTF-8, comma-separated file, or standard input if none is named. Its header has the columns
`death` and `burial`, among any others. If you edit it in a spreadsheet, format those two as text,
or the spreadsheet may rewrite the dates.

| Write | For |
|-|-|
| `1850`, `1850-03`, `1850-03-04`, `-0044` | a year, a month, a day, a negative year |
| `185X`, `18XX`, `1850-XX`, `1850-03-XX`, `1850-XX-XX` | unspecified digits |
| `1850?`, `1850~`, `1850%` | uncertain, approximate, both |
| `1850-03/1851~`, `1850/..`, `/1850` | some time in an interval, whose ends may be open or unknown |

Seasons, times of day, years beyond four digits and level 2's forms (such as `1850-03-1X`) are
reported as unsupported.

Normalizing drops the spaces around a date and before its mark, writes `x` as `X`, and merges a run
of marks, so `1850-03-xx ?~` becomes `1850-03-XX%`. A date that's refused, and everything else in
the file, comes back as it was written.

EDTF uses the Gregorian calendar, with years that begin on 1 January. Convert Julian and Old Style
dates first: a death in December and a burial the next January, still under the old year's number,
would be flagged.

## What's proved, and what's tested

Proved, for every input:
- A normalized date has exactly the digits and Xs that were written, and each end of an interval
  keeps its uncertainty and its approximation. A date that's refused keeps its text.
- A date such as `1850-03-XX` is read as exactly the real days that agree with its digits. It's
  refused if there are none, and never if there are some and its form is one of those above.
- Once an entry's dates are read, it's flagged exactly when the burial's latest possible day is
  before the death's earliest. A marked date has no such day unless leeway is given. If two dates
  could be in order under one leeway, they could under any larger one.

Only tested, by examples, against a slow model, and on a million entries:
- taking a cell apart into its dates, and passing them and the leeway to the proved code
- which reason a refused date is given, including that it's unsupported
- reading and writing the CSV, and the report with its line numbers and exit codes

At run time the program can only read the file that it's given, and can write no file.
