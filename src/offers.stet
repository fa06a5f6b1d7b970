// Works out what to say, and what to ask, of the forms that were sent for one document. Wherever
// there are `forms`, they're one holder's papers of the demand's document.
import ./boat { Boat }
import ./duties { Duty }
import ./papers { Dates, Demand, Limit, Paper }
import ./renewals { Role, roles, would_renew }
import ./rules { DateField }

pub fn offered(wanted: Demand, duty: Duty, boat: Boat) -> List<Paper> {
  boat.papers.filter(paper => paper.is_offered_for(duty.subject.identity, wanted))
}

// Why a form doesn't count.
pub type Verdict = waits_for_names | waits_for_dates | out_of_date

// For forms that don't meet the demand, alone or together.
pub fn verdicts(forms: [Paper], demand: Demand) -> List<(read Paper, Verdict)> {
  from forms

  found = roles(forms, demand)
  are_dates_enough = found.all(role => role.alone != :yes) and would_renew(forms, demand)
  found.map(role => (role.form, verdict(role, are_dates_enough)))
}

// `are_dates_enough` says that no form is enough alone, but together they would be if the names on
// them agreed.
fn verdict(role: Role, are_dates_enough: Bool) -> Verdict {
  is_settled = role.form.dates.are_settled()
  would_count = role.alone == :yes or (are_dates_enough and is_settled and role.may_help_others())
  if role.form.rests_on_slip and would_count { return :waits_for_names }
  if role.alone != :no or (role.may_renew and not is_settled) { return :waits_for_dates }
  :out_of_date
}

// Returns the dates that the form leaves out, if they could still make it count, alone or with
// others.
pub fn dates_to_ask(role: Role, demand: Demand) -> List<DateField> {
  demand.limits
    .filter(limit => role.may_come_first() or (role.may_renew and limit.term is not :issued(_)))
    .flat_map(limit => lacking(role.form.dates, limit))
}

// Returns the dates that the limit needs and the form doesn't give. One that it gives two ways is
// raised as inconsistent instead.
fn lacking(dates: Dates, limit: Limit) -> List<DateField> {
  DateField.all.filter(field => match (limit.term, field) {
    (:valid | :valid_from, :issued) => dates.issued == :not_given and dates.starts == :not_given
    (:valid | :valid_from, :expires) => dates.expires == :not_given
    (:issued(_), :issued) => dates.issued == :not_given
    else => false
  })
}
