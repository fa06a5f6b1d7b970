// Joins stretches of days that touch or overlap.
import ./papers { Day }

// It has both its first day and its last, and no days if those are backward.
pub data Period { first: Day, last: Day }

// These stand for the ends of a period that has none, or whose ends aren't known.
pub const earliest: Day = Int.min_value()
pub const latest: Day = Int.max_value()

pub fn Period.is_empty(self) -> Bool { @last < @first }

pub fn Period.has(self, day: Day) -> Bool { @first <= day <= @last }

pub fn Period.contains(self, other: Period) -> Bool {
  @first <= other.first and other.last <= @last
}

pub fn Period.overlap(self, other: Period) -> Period {
  Period { first: max(@first, other.first), last: min(@last, other.last) }
}

// Returns the unbroken runs of days that the periods make, in order.
pub fn join(periods: [Period]) -> List<Period> {
  var runs = List<Period>()
  for period in periods.sorted_by(each => each.first) {
    if period.is_empty() { continue }
    if edit runs.last() is some(run) and (run.last == latest or period.first <= run.last + 1) {
      run.last = max(run.last, period.last)
    } else {
      runs.push(period)
    }
  }

  runs
}
