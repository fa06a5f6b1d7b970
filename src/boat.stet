// Puts the forms together into one picture of the boat: who's aboard, what's said of each, and
// whose papers are whose.
import ./fields { key_of }
import ./forms { Answer, Entry, Form, values_of }
import ./holders { are_held_as_typed, are_papers_of, mark_papers }
import ./papers { Day, Identity, Kind, Paper }
import ./rolls { Roll, is_roll_of, read_rolls }
import ./rules { DateRule, Rules }
import ./strangers { Strangers, are_strangers_of, list_strangers }
import ./values { Shift, is_shifted }

pub const unnamed_vessel = "Unnamed vessel"

pub data Subject {
  identity: Identity,
  name: Text,
  answers: List<Answer> = [],
  // It stands for any that an unfinished list leaves out, so that those aren't taken to be none.
  is_stand_in: Bool = false,
}

pub data Boat {
  vessel: Subject,
  subjects: List<Subject>,  // The vessel is one of these too.
  strangers: Strangers,
  rolls: List<Roll>,
  papers: List<Paper>,
}

// Returns each day that the date could be, by what the forms say of the subject and the vessel.
pub fn Boat.days(self, date: DateRule, subject: Subject) -> List<Day> {
  claim are_days_of(result, date, subject, self)

  match date.base {
    :fixed(day) => [date.shift.apply(day)]
    :answer(question, about) => {
      answers = if about == :vessel { @vessel.answers[..] } else { subject.answers[..] }
      values_of(answers, question).map(value => {
        :date(day) = value else panic("a date rule starts from a question that takes a date")
        date.shift.apply(day)
      })
    }
  }
}

// `forms` have their slips corrected, and `typed_forms` are the same ones as they were sent.
pub fn assemble(rules: Rules, forms: [Form], typed_forms: [Form]) -> Boat {
  claim are_papers_of(result.papers, own_forms(forms, result.vessel.identity), rules)
  claim are_held_as_typed(result.papers, own_forms(typed_forms, result.vessel.identity), rules)
  claim has_everyone(result, own_forms(forms, result.vessel.identity), rules)
  claim every subject in result.subjects { has_own_name(subject) }
  claim are_strangers_of(
    result.strangers,
    result.subjects,
    own_forms(forms, result.vessel.identity),
  )

  var vessel = find_vessel(rules, forms)
  own = forms.filter(form => is_for(form, vessel))
  vessel.answers = answers_about(vessel.identity, own)
  rolls = read_rolls(rules, own, vessel)
  subjects = list_subjects(vessel, rolls, own)
  strangers = list_strangers(subjects, own)
  papers = mark_papers(rules, own, typed_forms.filter(form => is_for(form, vessel)))
  Boat { vessel, subjects, strangers, rolls, papers }
}

fn find_vessel(rules: Rules, forms: [Form]) -> Subject {
  claim result.identity.kind == :vessel and not result.is_stand_in and has_own_name(result)

  if vessel_entry(rules, forms) is some(entry) {
    return Subject { identity: entry.identity(), name: entry.name }
  }

  Subject { identity: Identity { kind: :vessel, key: "" }, name: unnamed_vessel }
}

// If the forms name several vessels, the document that the office declares first decides.
pub fn vessel_entry(rules: Rules, forms: [Form]) -> Entry? {
  claim if result is some(entry) { entry.kind == :vessel }

  for document, _ in rules.documents {
    for form in forms {
      if form.document == document and form.vessel() is some(entry) and entry.is_named() {
        return entry
      }
    }
  }

  none
}

// A form that should name this vessel and doesn't is no evidence of anything.
pub fn is_for(form: Form, vessel: Subject) -> Bool {
  claim result == belongs(form, vessel.identity)

  entry = form.vessel() else return true
  entry.is_named() and entry.identity() == vessel.identity
}

fn answers_about(identity: Identity, forms: [Form]) -> List<Answer> {
  claim are_answers_of(result, identity, forms)

  forms
    .flat_map(form => form.entries.filter(entry => entry.identity() == identity))
    .flat_map(entry => entry.answers)
}

fn list_subjects(vessel: Subject, rolls: [Roll], forms: [Form]) -> List<Subject> {
  proved require has_own_answers(vessel, forms)

  claim result.has(vessel)
  claim every subject in result { has_own_answers(subject, forms) }
  claim every roll in rolls { leaves_nobody_out(result, roll) }
  claim has_only_listed(result, vessel, rolls)
  claim every subject in result { subject == vessel or has_own_name(subject) }

  var subjects: List<Subject> = [vessel]
  for roll in rolls {
    subjects.append(members(roll, forms))
    if not roll.is_given or roll.is_short() { subjects.push(stand_in(roll.kind)) }
  }

  subjects
}

// Until the list is given, everyone whom a form names is checked, which may save a second reply.
fn members(roll: Roll, forms: [Form]) -> List<Subject> {
  claim every subject in result {
    not subject.is_stand_in and are_answers_of(subject.answers, subject.identity, forms)
  }

  claim every subject in result { admits(roll, subject.identity) and has_own_name(subject) }
  claim every entry in roll.entries {
    if entry.name != "" {
      any subject in result { subject.identity == entry.identity() }
    }
  }

  mentions = forms.flat_map(form => form.entries.filter(entry => entry.kind == roll.kind))
  listed = if roll.is_given { roll.entries[..] } else { mentions[..] }
  var found = Map<Identity, Subject>()
  for at, entry in listed {
    invariant every identity, member in found {
      member.identity == identity
        and admits(roll, identity)
        and has_own_name(member)
        and not member.is_stand_in
        and member.answers.size == 0
    }

    invariant every done in listed[..at] {
      if done.name != "" { found.has(done.identity()) }
    }

    if not entry.is_named() { continue }
    identity = entry.identity()
    if not found.has(identity) { found[identity] = Subject { identity, name: entry.name } }
  }

  for at, entry in mentions {
    invariant every identity, member in found {
      member.identity == identity
        and admits(roll, identity)
        and has_own_name(member)
        and not member.is_stand_in
    }

    invariant every done in listed {
      if done.name != "" { found.has(done.identity()) }
    }

    invariant every identity, member in found {
      are_answers_in(member.answers, identity, mentions[..at])
    }

    if edit found.get(entry.identity()) is some(member) { member.answers.extend(entry.answers) }
  }

  proof only_own_kind_matters(mentions, roll.kind, forms, found.values())
  found.values()
}

fn stand_in(kind: Kind) -> Subject {
  name = "Any {kind.name} not yet listed"
  Subject { identity: Identity { kind, key: "" }, name, is_stand_in: true }
}

// The rest of this file states the rules for the claims.

// No day is made up, and none that an answer leads to is left out.
pub spec fn are_days_of(days: [Day], date: DateRule, subject: Subject, boat: Boat) -> Bool {
  match date.base {
    :fixed(start) => days.size == 1 and is_shifted(start, date.shift, days[0])
    :answer(question, :vessel) => follow_from(days, boat.vessel.answers, question, date.shift)
    :answer(question, _) => follow_from(days, subject.answers, question, date.shift)
  }
}

spec fn follow_from(days: [Day], answers: [Answer], question: Text, shift: Shift) -> Bool {
  (every day in days {
    any answer in answers { answer.question == question and leads_to(answer, shift, day) }
  })
    and every answer in answers {
      if answer.question == question and answer.value is not none {
        any day in days { leads_to(answer, shift, day) }
      }
    }
}

spec fn leads_to(answer: Answer, shift: Shift, day: Day) -> Bool {
  answer.value is some(:date(start)) and is_shifted(start, shift, day)
}

// The form names this vessel, or isn't of a sort that names one.
pub spec fn belongs(form: Form, vessel: Identity) -> Bool {
  if form.entries.size > 0 and form.entries[0].kind == :vessel {
    form.entries[0].name != "" and form.entries[0].identity() == vessel
  } else {
    true
  }
}

pub spec fn own_forms(forms: [Form], vessel: Identity) -> [Form] {
  forms.filter(form => belongs(form, vessel))
}

// The vessel and everyone on each list are checked, each by their own answers.
pub spec fn has_everyone(boat: Boat, forms: [Form], rules: Rules) -> Bool {
  boat.vessel.identity.kind == :vessel
    and not boat.vessel.is_stand_in
    and boat.subjects.has(boat.vessel)
    and has_only_listed(boat.subjects, boat.vessel, boat.rolls)
    and (every subject in boat.subjects { has_own_answers(subject, forms) })
    and (every kind: Kind {
      if rules.list_of(kind) is not none {
        any roll in boat.rolls { roll.kind == kind }
      }
    })
    and every roll in boat.rolls {
      is_roll_of(roll, forms, boat.vessel, rules) and leaves_nobody_out(boat.subjects, roll)
    }
}

// Once a list is given, being named on some other form doesn't put anyone aboard.
spec fn has_only_listed(subjects: [Subject], vessel: Subject, rolls: [Roll]) -> Bool {
  every subject in subjects {
    subject == vessel
      or (subject.is_stand_in and subject.identity.key == "")
      or any roll in rolls { admits(roll, subject.identity) }
  }
}

spec fn admits(roll: Roll, identity: Identity) -> Bool {
  identity.kind == roll.kind
    and (not roll.is_given or any entry in roll.entries { entry.identity() == identity })
}

// The reply doesn't ask one for what another owes. A stand-in has no key, nor has an unnamed
// vessel.
pub spec fn has_own_name(subject: Subject) -> Bool {
  subject.identity.kind is :port | :cargo
    or subject.identity.key == ""
    or subject.identity.key == key_of(subject.name)
}

spec fn has_own_answers(subject: Subject, forms: [Form]) -> Bool {
  if subject.is_stand_in {
    subject.answers.size == 0
  } else {
    are_answers_of(subject.answers, subject.identity, forms)
  }
}

// Nobody is given another's answer, and none of their own is lost.
spec fn are_answers_of(answers: [Answer], identity: Identity, forms: [Form]) -> Bool {
  opaque
  (every answer in answers {
    any form in forms {
      any entry in form.entries { entry.identity() == identity and entry.answers.has(answer) }
    }
  })
    and every form in forms {
      every entry in form.entries {
        if entry.kind == identity.kind and entry.identity() == identity {
          every answer in entry.answers { answers.has(answer) }
        }
      }
    }
}

// Everyone on the list is checked, and so is a stand-in unless the list is known to be whole.
spec fn leaves_nobody_out(subjects: [Subject], roll: Roll) -> Bool {
  (every entry in roll.entries {
    if entry.name != "" {
      any subject in subjects {
        subject.identity == entry.identity() and not subject.is_stand_in
      }
    }
  })
    and (is_whole(roll)
      or any subject in subjects { subject.identity.kind == roll.kind and subject.is_stand_in })
}

spec fn is_whole(roll: Roll) -> Bool {
  roll.is_given
    and (every entry in roll.entries { entry.name != "" })
    and every count in roll.head_counts {
      match count.value {
        some(:number(amount)) => amount.units <= 10_000 * roll.entries.size
        some(:word("yes")) => roll.entries.size > 0
        else => true
      }
    }
}

spec fn are_answers_in(answers: [Answer], identity: Identity, entries: [Entry]) -> Bool {
  (every answer in answers {
    any entry in entries { entry.identity() == identity and entry.answers.has(answer) }
  })
    and every entry in entries {
      if entry.identity() == identity {
        every answer in entry.answers { answers.has(answer) }
      }
    }
}

// `members` looks only at the entries of one kind, and loses no answer by that.
proof fn only_own_kind_matters(mentions: [Entry], kind: Kind, forms: [Form], subjects: [Subject]) {
  require every entry in mentions {
    any form in forms { form.entries.has(entry) }
  }

  require every form in forms {
    every entry in form.entries {
      if entry.kind == kind { mentions.has(entry) }
    }
  }

  require every subject in subjects {
    subject.identity.kind == kind and are_answers_in(subject.answers, subject.identity, mentions)
  }

  claim every subject in subjects { are_answers_of(subject.answers, subject.identity, forms) }
}
