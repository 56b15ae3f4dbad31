expect Day.first_of(1970, 1).number() == 0
expect Day.last_of(-1, 12).number() + 1 == Day.first_of(0, 1).number()

test "February follows the Gregorian leap years" {
  expect Day.last_of(each(1852, 1600, 0, -4, -400), 2).day == 29
  expect Day.last_of(each(1850, 1700, 1900, -1, -100), 2).day == 28
}
