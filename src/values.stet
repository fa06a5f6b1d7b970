// The kinds of answer that a question can take, and how each is read.
import time
import ./fields { is_blank, key_of }
import ./papers { Day, Kind }

pub type Amount = Decimal(4)

pub type Format =
  | yes_or_no
  | choice(List<Text>)
  | number
  | date
  | text
  | name(Kind)  // It has to be on the boat's list of that kind.

// A word is a key, so that two spellings of one answer are equal.
pub type Value = word(Text) | number(Amount) | date(Day)

// For an answer that was read as a date.
pub fn Value.day(self) -> Day {
  :date(day) = self else panic("a line that takes a date is read as one")
  day
}

// Returns none for anything that isn't a clear answer. Nothing is guessed, as an answer that was
// misread could waive a document.
pub fn Format.read(self, typed: Str) -> Value? {
  key = key_of(typed)
  match self {
    :yes_or_no => if key is "yes" | "no" { :word(key) } else { none }
    :choice(choices) => if choices.any(choice => key_of(choice) == key) { :word(key) } else { none }
    :number => :number(try read_amount(typed))
    :date => :date(try read_day(typed))
    :text | :name(_) => if is_blank(typed) { none } else { :word(key) }
  }
}

pub fn Format.hint(self) -> Text {
  match self {
    :yes_or_no => "yes or no"
    :choice(choices) => "one of {choices.join(", ")}"
    :number => "a number, such as 3 or 12.5"
    :date => "a date, as YYYY-MM-DD"
    :text => "some text"
    :name(kind) => "the {kind.name}'s name"
  }
}

pub fn read_amount(typed: Str) -> Amount? {
  if not typed.bytes.all(byte => byte.is_digit() or byte == '.') { return none }
  if two_readings(typed) is not none { return none }
  Amount.read(typed)
}

// "15.000" is fifteen thousand in Spain, and fifteen in Britain. For a number like that, returns
// how to write each so that it's clear: "15000 or 15.0000".
pub fn two_readings(typed: Str) -> Text? {
  (before, some(after)) = typed.cut('.') else return none
  digits = before + after
  could_be_thousands = 1 <= before.size <= 3
    and after.size == 3
    and not before.starts_with("0")
    and digits.bytes.all(byte => byte.is_digit())
  if could_be_thousands { "{digits} or {typed}0" } else { none }
}

pub fn read_day(typed: Str) -> Day? { (try time.Date.parse(typed)).day_number() }

pub fn day_text(day: Day) -> Text {
  number = time.DayNumber.of(day) else {
    return if day < 0 { "a day before the year 0" } else { "a day after the year 9999" }
  }

  "{time.Date.from_day_number(number)}"
}

// More than any two dates can be apart, whether in days or in months.
pub type Distance = Int where -4_000_000 <= it <= 4_000_000

pub type Shift = days(Distance) | months(Distance)

// A month that's too short for the day ends on its last one. A result outside the calendar is
// still later, or earlier, than every date that can be typed.
pub fn Shift.apply(self, day: Day) -> Day {
  claim is_shifted(day, self, result)

  match self {
    :days(count) => day + count
    :months(count) => {
      start = time.Date.from_day_number(day)
      if start.plus_months(count) is some(end) { end.day_number() } else { day + 31 * count }
    }
  }
}

// States the rule for the claims. A day outside the calendar only has to be on the right side of
// it.
pub spec fn is_shifted(start: Day, shift: Shift, end: Day) -> Bool {
  match shift {
    :days(count) => end - start == count
    :months(count) => {
      from = time.date_of_epoch_day(start)
      month = from.year * 12 + from.month + count
      if month < 1 { return end < -719_528 }
      if month > 120_000 { return end > 2_932_896 }
      to = time.date_of_epoch_day(end)
      -719_528 <= end <= 2_932_896
        and to.year * 12 + to.month == month
        and to.day == min(from.day, time.month_length(to.year, to.month))
    }
  }
}
