// Puts the forms together into one picture of the boat: who's aboard, what's said of each, and
// whose papers are whose.
import ./forms { Answer, Entry, Form, values_of }
import ./holders { are_held_as_typed, are_papers_of, mark_papers }
import ./papers { Day, Identity, Kind, Paper }
import ./rolls { Roll, is_roll_of, read_rolls }
import ./rules { DateRule, Rules }
import ./strangers { Strangers, are_strangers_of, list_strangers }
import ./subjects {
  Subject, answers_about, has_only_listed, has_own_answers, has_own_name, leaves_nobody_out,
  list_subjects, unnamed_vessel,
}
import ./values { Shift, is_shifted }

pub data Boat {
  vessel: Subject,
  subjects: List<Subject>,  // The vessel is one of these too.
  strangers: Strangers,
  rolls: List<Roll>,
  papers: List<Paper>,
}

// Returns each day that the date could be, by what the forms say of the subject and the vessel.
pub fn Boat.days(self, date: DateRule, subject: Subject) -> List<Day> {
  claim are_days_of(result, date, subject, self)

  match date.base {
    :fixed(day) => [date.shift.apply(day)]
    :answer(question, about) => {
      answers = if about == :vessel { @vessel.answers[..] } else { subject.answers[..] }
      values_of(answers, question).map(value => date.shift.apply(value.day()))
    }
  }
}

// `forms` have their slips corrected, and `typed_forms` are the same ones as they were sent.
pub fn assemble(rules: Rules, forms: [Form], typed_forms: [Form]) -> Boat {
  claim are_papers_of(result.papers, own_forms(forms, result.vessel.identity), rules)
  claim are_held_as_typed(result.papers, own_forms(typed_forms, result.vessel.identity), rules)
  claim has_everyone(result, own_forms(forms, result.vessel.identity), rules)
  claim every subject in result.subjects { has_own_name(subject) }
  claim are_strangers_of(
    result.strangers,
    result.subjects,
    own_forms(forms, result.vessel.identity),
  )

  var vessel = find_vessel(rules, forms)
  own = forms.filter(form => is_for(form, vessel.identity))
  vessel.answers = answers_about(vessel.identity, own)
  rolls = read_rolls(rules, own, vessel)
  subjects = list_subjects(vessel, rolls, own)
  strangers = list_strangers(subjects, own)
  papers = mark_papers(rules, own, typed_forms.filter(form => is_for(form, vessel.identity)))
  Boat { vessel, subjects, strangers, rolls, papers }
}

fn find_vessel(rules: Rules, forms: [Form]) -> Subject {
  claim result.identity.kind == :vessel and not result.is_stand_in and has_own_name(result)

  if vessel_entry(rules, forms) is some(entry) {
    return Subject { identity: entry.identity(), name: entry.name }
  }

  Subject { identity: Identity { kind: :vessel, key: "" }, name: unnamed_vessel }
}

// If the forms name several vessels, the document that the office declares first decides.
pub fn vessel_entry(rules: Rules, forms: [Form]) -> Entry? {
  claim if result is some(entry) { entry.kind == :vessel }

  for document, _ in rules.documents {
    for form in forms {
      if form.document == document and form.vessel() is some(entry) and entry.is_named() {
        return entry
      }
    }
  }

  none
}

// A form that should name this vessel and doesn't is no evidence of anything.
pub fn is_for(form: Form, vessel: Identity) -> Bool {
  claim result == belongs(form, vessel)

  entry = form.vessel() else return true
  entry.is_named() and entry.identity() == vessel
}

// The rest of this file states the rules for the claims.

// No day is made up, and none that an answer leads to is left out.
pub spec fn are_days_of(days: [Day], date: DateRule, subject: Subject, boat: Boat) -> Bool {
  match date.base {
    :fixed(start) => days.size == 1 and is_shifted(start, date.shift, days[0])
    :answer(question, :vessel) => follow_from(days, boat.vessel.answers, question, date.shift)
    :answer(question, _) => follow_from(days, subject.answers, question, date.shift)
  }
}

spec fn follow_from(days: [Day], answers: [Answer], question: Text, shift: Shift) -> Bool {
  (every day in days {
    any answer in answers { answer.question == question and leads_to(answer, shift, day) }
  })
    and every answer in answers {
      if answer.question == question and answer.value is not none {
        any day in days { leads_to(answer, shift, day) }
      }
    }
}

spec fn leads_to(answer: Answer, shift: Shift, day: Day) -> Bool {
  answer.value is some(:date(start)) and is_shifted(start, shift, day)
}

// The form names this vessel, or isn't of a sort that names one.
pub spec fn belongs(form: Form, vessel: Identity) -> Bool {
  if form.entries.size > 0 and form.entries[0].kind == :vessel {
    form.entries[0].name != "" and form.entries[0].identity() == vessel
  } else {
    true
  }
}

pub spec fn own_forms(forms: [Form], vessel: Identity) -> [Form] {
  forms.filter(form => belongs(form, vessel))
}

// The vessel and everyone on each list are checked, each by their own answers.
pub spec fn has_everyone(boat: Boat, forms: [Form], rules: Rules) -> Bool {
  boat.vessel.identity.kind == :vessel
    and not boat.vessel.is_stand_in
    and boat.subjects.has(boat.vessel)
    and has_only_listed(boat.subjects, boat.vessel, boat.rolls)
    and (every subject in boat.subjects { has_own_answers(subject, forms) })
    and (every kind: Kind {
      if rules.list_of(kind) is not none {
        any roll in boat.rolls { roll.kind == kind }
      }
    })
    and every roll in boat.rolls {
      is_roll_of(roll, forms, boat.vessel, rules) and leaves_nobody_out(boat.subjects, roll)
    }
}
