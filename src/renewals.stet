// Decides whether several forms of a renewable document cover the required dates between them.
// Wherever there are `forms`, they're one holder's papers of the demand's document.
import ./papers {
  Dates, Day, Demand, Identity, Limit, Paper, is_right_on, is_unclear, is_usable, is_within,
}
import ./periods { Period, are_apart, earliest, is_among, is_covered, join, latest }
import ./truth { Truth, all_of }

pub fn is_renewed(papers: [Paper], holder: Identity, demand: Demand) -> Truth {
  claim (result == :yes) == has_renewals(papers, holder, demand)
  claim demand.is_renewable or result == :no

  if not allows_renewal(demand) { return :no }
  forms = papers.filter(paper => paper.is_offered_for(holder, demand))
  if are_enough(forms.filter(form => not form.rests_on_slip), demand) { return :yes }
  if possible_runs(forms, demand).is_empty() { :no } else { :unknown }
}

// What a form might turn out to do. It has a part beside the others only if together they might be
// enough, and no other surely does that part.
pub data Role {
  form: read Paper,
  alone: Truth,             // Whether its dates are enough by themselves.
  may_start: Bool = false,  // It might be the one that covers the start.
  may_renew: Bool = false,  // It might cover days that come after another form's.
}

// Then it has to meet the "issued" dates, as a renewal needn't.
pub fn Role.may_come_first(self) -> Bool { @alone != :no or @may_start }

pub fn Role.may_help_others(self) -> Bool { @may_start or @may_renew }

pub fn roles(forms: [Paper], demand: Demand) -> List<Role> {
  from forms

  var found = forms.map(form => Role { form, alone: form.dates.suit(demand) })
  if not allows_renewal(demand) { return found }

  possible = possible_runs(forms, demand)
  required = required_days(demand)
  as_typed = forms.filter(form => not form.rests_on_slip)
  sure = sure_runs(as_typed)
  open = open_starts(as_typed, demand)
  first_lapse = soonest_lapse(forms, demand)
  for edit role in found {
    dates = role.form.dates
    days = dates.period()
    if not possible.any(run => run.contains(days)) { continue }
    role.may_start = open.any(start => may_start(dates, start, demand))

    // A form that may cover the start is a renewal too only if it may outlast another that does.
    is_only_for_start = role.may_start and days.last <= first_lapse
    role.may_renew = not is_only_for_start and fills_a_gap(days.overlap(required), sure)
  }

  found
}

// Returns the soonest that a form for the start could run out. One that doesn't say when it expires
// could do so at once.
fn soonest_lapse(forms: [Paper], demand: Demand) -> Day {
  all_starts = starts(demand)
  forms
      .filter(form => all_starts.any(start => may_start(form.dates, start, demand)))
      .map(form => if form.dates.expires.is_known() { form.dates.period().last } else { earliest })
      .min()
    else latest
}

// A form is needed as a renewal only for a day that the others don't surely cover.
fn fills_a_gap(days: Period, sure: [Period]) -> Bool {
  proved require are_apart(sure)

  not days.is_empty() and not is_covered(sure, days)
}

// For forms that are renewed. If the start is in dispute, it's the earliest that it could be.
pub fn first_to_start(forms: [Paper], demand: Demand) -> Paper {
  start = starts(demand).flat_map(limit => limit.days).min() else panic("the start is known")
  starters(forms, demand)
      .first_where(form => not form.rests_on_slip and form.dates.period().has(start))
    else panic("one of the forms covers the start")
}

// Whether the forms would be enough together, if the names on them agreed.
pub fn would_renew(forms: [Paper], demand: Demand) -> Bool {
  allows_renewal(demand) and are_enough(forms, demand)
}

fn allows_renewal(demand: Demand) -> Bool { demand.is_renewable and not starts(demand).is_empty() }

fn starts(demand: Demand) -> List<Limit> {
  demand.limits.filter(limit => limit.term == :valid_from)
}

// Goes by their dates alone.
fn are_enough(forms: [Paper], demand: Demand) -> Bool {
  proved require any limit in demand.limits { limit.term == :valid_from }

  claim result == cover(forms, demand)

  if demand.limits.any(limit => limit.days.is_empty()) { return false }
  open_starts(forms, demand).is_empty() and is_covered(sure_runs(forms), required_days(demand))
}

// Returns the starts that the forms don't surely cover, each with just the days that are in doubt.
fn open_starts(forms: [Paper], demand: Demand) -> List<Limit> {
  claim result.is_empty() == every limit in demand.limits {
    limit.term != :valid_from or is_each_started(forms, demand, limit)
  }

  openings = starters(forms, demand).map(form => form.dates.period())
  prove every day: Day { is_among(day, openings) == is_started(forms, demand, day) }
  starts(demand).filter_map(limit => left_open(limit, openings))
}

fn left_open(start: Limit, openings: [Period]) -> Limit? {
  claim (result is none)
    == (start.days.size > 0 and every day in start.days { is_among(day, openings) })

  days = start.days.filter(day => not openings.any(each => each.has(day)))
  if days.is_empty() and not start.days.is_empty() { none } else { Limit { ..start, days } }
}

// Returns the forms that can cover the start, if they're in force then.
fn starters(forms: [Paper], demand: Demand) -> List<Paper> {
  forms.filter(form => form.dates.are_settled() and is_issued_in_time(form.dates, demand) == :yes)
}

fn is_issued_in_time(dates: Dates, demand: Demand) -> Truth {
  claim (result == :yes) == meets_issued_dates(dates, demand)

  all_of(demand.limits.filter(limit => limit.term is :issued(_)).map(limit => dates.meets(limit)))
}

// From the earliest day on which the document has to be valid, to the latest. It has no end on a
// side where the day isn't known.
fn required_days(demand: Demand) -> Period {
  claim if (any limit in demand.limits { limit.term == :valid_from })
      and every limit in demand.limits { limit.days.size > 0 } {
    result.first <= result.last and every day: Day {
      (result.first <= day <= result.last) == is_required(demand, day)
    }
  }

  days = demand.limits.filter(limit => limit.term is not :issued(_)).flat_map(limit => limit.days)
  unknown = demand.limits.filter(limit => limit.days.is_empty()).map(limit => limit.term)
  Period {
    first: if unknown.has(:valid_from) { earliest } else { days.min() else earliest },
    last: if unknown.has(:valid) { latest } else { days.max() else latest },
  }
}

fn sure_runs(forms: [Paper]) -> List<Period> {
  claim are_apart(result)
  claim every day: Day {
    is_among(day, result) == any form in forms { is_in_force(form.dates, day) }
  }

  join(forms.filter(form => form.dates.are_settled()).map(form => form.dates.period()))
}

// Returns the runs that would be enough, if all that's in doubt turned out well.
fn possible_runs(forms: [Paper], demand: Demand) -> List<Period> {
  join(forms.map(form => form.dates.period())).filter(run => {
    demand.limits.all(limit => limit.term is :issued(_) or may_have(run, limit))
      and starts(demand).all(start => {
        forms.any(
          form => run.contains(form.dates.period()) and may_start(form.dates, start, demand)
        )
      })
  })
}

fn may_start(dates: Dates, start: Limit, demand: Demand) -> Bool {
  may_have(dates.period(), start) and is_issued_in_time(dates, demand) != :no
}

fn may_have(days: Period, limit: Limit) -> Bool {
  if limit.days.is_empty() { not days.is_empty() } else { limit.days.any(day => days.has(day)) }
}

// The rest of this file states the rules for the claims.

pub spec fn has_renewals(papers: [Paper], holder: Identity, demand: Demand) -> Bool {
  demand.is_renewable
    and (any limit in demand.limits { limit.term == :valid_from })
    and cover(papers.filter(paper => is_usable(paper, holder, demand)), demand)
}

// The required days are known, a form that was issued in time is in force at the start, and some
// form is in force on every day.
spec fn cover(forms: [Paper], demand: Demand) -> Bool {
  (every limit in demand.limits {
    if limit.term == :valid_from {
      is_each_started(forms, demand, limit)
    } else {
      limit.days.size > 0
    }
  })
    and every day: Day {
      if is_required(demand, day) {
        any form in forms { is_in_force(form.dates, day) }
      }
    }
}

spec fn is_each_started(forms: [Paper], demand: Demand, limit: Limit) -> Bool {
  limit.days.size > 0 and every day in limit.days { is_started(forms, demand, day) }
}

spec fn is_started(forms: [Paper], demand: Demand, day: Day) -> Bool {
  any form in forms {
    is_in_force(form.dates, day) and meets_issued_dates(form.dates, demand)
  }
}

spec fn is_in_force(dates: Dates, day: Day) -> Bool {
  not is_unclear(dates) and is_right_on(dates, :valid, day)
}

spec fn meets_issued_dates(dates: Dates, demand: Demand) -> Bool {
  every limit in demand.limits { limit.term is not :issued(_) or is_within(dates, limit) }
}

// It's a day on which the document has to be valid, or lies between two.
spec fn is_required(demand: Demand, day: Day) -> Bool {
  (any limit in demand.limits {
    limit.term is not :issued(_) and any earlier in limit.days { earlier <= day }
  })
    and any limit in demand.limits {
      limit.term is not :issued(_) and any later in limit.days { day <= later }
    }
}

pub proof fn more_forms_still_renew(
  fewer: [Paper],
  more: [Paper],
  holder: Identity,
  demand: Demand,
) {
  require every paper in fewer { more.has(paper) }

  claim if has_renewals(fewer, holder, demand) { has_renewals(more, holder, demand) }

  spec few = fewer.filter(paper => is_usable(paper, holder, demand))
  spec many = more.filter(paper => is_usable(paper, holder, demand))
  prove every form in few { many.has(form) }
}
