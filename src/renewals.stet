// Decides whether several forms of a renewable document cover the required dates between them.
// Wherever there are `forms`, they're one holder's papers of the demand's document.
import ./papers { Dates, Day, Demand, Identity, Limit, Paper }
import ./periods { Period, earliest, join, latest }
import ./truth { Truth, all_of }

pub fn is_renewed(papers: [Paper], holder: Identity, demand: Demand) -> Truth {
  if not allows_renewal(demand) { return :no }
  forms = papers.filter(paper => paper.is_offered_for(holder, demand))
  Truth.of(are_enough(forms.filter(form => not form.rests_on_slip), demand))
}

// For forms that are renewed. If the start is in dispute, it's the earliest that it could be.
pub fn first_to_start(forms: [Paper], demand: Demand) -> Paper {
  start = starts(demand).flat_map(limit => limit.days).min() else panic("the start is known")
  starters(forms, demand)
      .first_where(form => not form.rests_on_slip and period(form.dates).has(start))
    else panic("one of the forms covers the start")
}

fn allows_renewal(demand: Demand) -> Bool { demand.is_renewable and not starts(demand).is_empty() }

fn starts(demand: Demand) -> List<Limit> {
  demand.limits.filter(limit => limit.term == :valid_from)
}

// Goes by their dates alone.
fn are_enough(forms: [Paper], demand: Demand) -> Bool {
  if demand.limits.any(limit => limit.days.is_empty()) { return false }
  openings = starters(forms, demand).map(form => period(form.dates))
  required = required_days(demand)
  starts(demand).all(limit => limit.days.all(day => openings.any(each => each.has(day))))
    and sure_runs(forms).any(run => run.contains(required))
}

// Returns the forms that can cover the start, if they're in force then.
fn starters(forms: [Paper], demand: Demand) -> List<Paper> {
  forms.filter(form => is_settled(form.dates) and is_issued_in_time(form.dates, demand) == :yes)
}

fn is_issued_in_time(dates: Dates, demand: Demand) -> Truth {
  all_of(demand.limits.filter(limit => limit.term is :issued(_)).map(limit => dates.meets(limit)))
}

// From the earliest day on which the document has to be valid, to the latest.
fn required_days(demand: Demand) -> Period {
  days = demand.limits.filter(limit => limit.term is not :issued(_)).flat_map(limit => limit.days)
  Period { first: days.min() else earliest, last: days.max() else latest }
}

fn sure_runs(forms: [Paper]) -> List<Period> {
  join(forms.filter(form => is_settled(form.dates)).map(form => period(form.dates)))
}

fn is_settled(dates: Dates) -> Bool {
  not dates.is_unclear and dates.first_day() is not none and dates.expires is not none
}

// The days that its dates don't rule out. A backdated form isn't in force until it's issued.
fn period(dates: Dates) -> Period {
  last: Day = if dates.expires is some(:on(day)) { day } else { latest }
  Period { first: max(dates.issued else earliest, dates.starts else earliest), last }
}
