fn shifted(date: Str, shift: Shift) -> Text {
  day_text(shift.apply(read_day(date) else panic("that's a date")))
}

test "only a clear answer is read" {
  expect Format.yes_or_no.read("No") == :word("no")
  expect Format.choice(["Dog", "Cat"]).read("DOG") == :word("dog")
  expect Format.number.read("12.50") == Format.number.read("12.5")
  expect Format.date.read("1970-01-02") == :date(1)

  expect Format.yes_or_no.read(each("", "maybe", "not sure", "0")) is none
  expect Format.choice(["Dog", "Cat"]).read(each("", "dgo", "dog, cat")) is none
  expect Format.number.read(each("", ".", "-1", "1,5", "three", "99999999999999999999")) is none
  expect Format.date.read(each("", "01/02/2027", "2027-02-29")) is none
  expect Format.text.read(each("", "?", "TBD")) is none
}

test "a number that could be read two ways is offered a clear way to write each" {
  (typed, large, small) = each(("1.250", "1250", "1.2500"), ("999.999", "999999", "999.9990"))
  expect read_amount(typed) is none and two_readings(typed) == "{large} or {small}"
  expect read_amount(large) is not none and read_amount(small) is not none
  expect Format.text.read(typed) == :word(typed)
  expect two_readings(each("1.000.000", "1.0a0", "-1.000", "1,000")) is none
}

test "months are calendar months" {
  expect shifted("2027-02-20", :months(6)) == "2027-08-20"
  expect shifted("2027-08-31", :months(6)) == "2028-02-29"
  expect shifted("2028-02-29", :months(-216)) == "2010-02-28"
  expect shifted("2027-03-01", :days(-1)) == "2027-02-28"
}

test "a date can be shifted off either end of the calendar" {
  expect shifted("9999-12-31", each(Shift.months(6), :days(1))) == "a day after the year 9999"
  expect shifted("0000-01-01", each(Shift.months(-1), :days(-1))) == "a day before the year 0"
}

test "a longer shift never gives an earlier day" (day: time.DayNumber, a: Distance, b: Distance) {
  expect Shift.months(min(a, b)).apply(day) <= Shift.months(max(a, b)).apply(day)
}
