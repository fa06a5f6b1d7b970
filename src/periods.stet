// Joins stretches of days that touch or overlap.
import ./papers { Day }

// It has both its first day and its last, and no days if those are backward.
pub data Period { first: Day, last: Day }

// These stand for the ends of a period that has none, or whose ends aren't known.
pub const earliest: Day = Int.min_value()
pub const latest: Day = Int.max_value()

pub fn Period.is_empty(self) -> Bool { @last < @first }

pub fn Period.has(self, day: Day) -> Bool { @first <= day <= @last }

pub fn Period.contains(self, other: Period) -> Bool {
  @first <= other.first and other.last <= @last
}

pub fn Period.overlap(self, other: Period) -> Period {
  Period { first: max(@first, other.first), last: min(@last, other.last) }
}

// Returns the unbroken runs of days that the periods make, in order.
pub fn join(periods: [Period]) -> List<Period> {
  claim every day: Day { is_among(day, result) == is_among(day, periods) }
  claim are_apart(result)

  sorted = periods.sorted_by(each => each.first)
  var runs = List<Period>()
  for at, period in sorted {
    invariant every day: Day { is_among(day, runs) == is_among(day, sorted[..at]) }
    invariant every run in runs {
      every later in sorted[at..] { run.first <= later.first }
    }

    if period.is_empty() { continue }
    if edit runs.last() is some(run) and (run.last == latest or period.first <= run.last + 1) {
      run.last = max(run.last, period.last)
    } else {
      runs.push(period)
    }
  }

  runs
}

// For runs that were joined, which have all of a period's days only if one of them does.
pub fn is_covered(runs: [Period], period: Period) -> Bool {
  proved require are_apart(runs) and period.first <= period.last

  claim result == every day: Day {
    if period.first <= day <= period.last { is_among(day, runs) }
  }

  // If the run that has the first day stops short, then no run has the day after it.
  prove every run in runs { run.last == latest or not is_among(run.last + 1, runs) }
  prove is_among(period.first, runs) == any run in runs { run.has(period.first) }
  runs.any(run => run.contains(period))
}

// The rest of this file states the rules for the claims.

pub spec fn is_among(day: Day, periods: [Period]) -> Bool {
  any period in periods { period.first <= day <= period.last }
}

// They're in order, none is empty, and there's a day or more between any two.
pub spec fn are_apart(runs: [Period]) -> Bool {
  (every run in runs { run.first <= run.last }) and every one, earlier in runs {
    every other, later in runs {
      if one < other { earlier.last + 1 < later.first }
    }
  }
}
