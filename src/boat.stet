// Puts the forms together into one picture of the boat: who's aboard, what's said of each, and
// whose papers are whose.
import ./forms { Answer, Entry, Form, states, values_of }
import ./papers { Day, Identity, Kind, Paper }
import ./rules { DateRule, Rules }
import ./values { Amount, Shift, is_shifted }

pub const unnamed_vessel = "Unnamed vessel"

pub data Subject {
  identity: Identity,
  name: Text,
  answers: List<Answer> = [],
  // It stands for any that an unfinished list leaves out, so that those aren't taken to be none.
  is_stand_in: Bool = false,
}

// The boat's list of one kind.
pub data Roll {
  kind: Kind,
  entries: List<Entry>,
  head_counts: List<Answer>,
  denials: List<Text>,  // The places that say "none".
  is_given: Bool,       // The skipper has listed some, or has said that there are none.
}

pub data Boat {
  vessel: Subject,
  subjects: List<Subject>,  // The vessel is one of these too.
  rolls: List<Roll>,
  papers: List<Paper>,
}

// Returns each day that the date could be, by what the forms say of the subject and the vessel.
pub fn Boat.days(self, date: DateRule, subject: Subject) -> List<Day> {
  claim are_days_of(result, date, subject, self)

  match date.base {
    :fixed(day) => [date.shift.apply(day)]
    :answer(question, about) => {
      answers = if about == :vessel { @vessel.answers[..] } else { subject.answers[..] }
      values_of(answers, question).map(value => {
        :date(day) = value else panic("a date rule starts from a question that takes a date")
        date.shift.apply(day)
      })
    }
  }
}

pub fn assemble(rules: Rules, forms: [Form]) -> Boat {
  claim are_papers_of(result.papers, forms, result.vessel.identity, rules)

  var vessel = find_vessel(rules, forms)
  own_forms = forms.filter(form => is_for(form, vessel))
  for form in own_forms {
    if form.vessel() is some(entry) { vessel.answers.extend(entry.answers) }
  }

  var subjects: List<Subject> = [vessel], rolls = List<Roll>()
  for kind in Kind.all {
    if rules.list_of(kind) is not some(document) { continue }
    lists = own_forms.filter(form => form.document == document)
    roll = read_roll(rules, kind, lists, vessel)
    subjects.append(members(roll, own_forms))
    if not roll.is_given or roll.is_short() { subjects.push(stand_in(kind)) }
    rolls.push(roll)
  }

  Boat { vessel, subjects, rolls, papers: own_forms.flat_map(form => papers_in(rules, form)) }
}

// If the forms name several vessels, the document that the office declares first decides.
fn find_vessel(rules: Rules, forms: [Form]) -> Subject {
  for document, _ in rules.documents {
    for form in forms {
      if form.document == document and form.vessel() is some(entry) and entry.is_named() {
        return Subject { identity: entry.identity(), name: entry.name }
      }
    }
  }

  Subject { identity: Identity { kind: :vessel, key: "" }, name: unnamed_vessel }
}

// A form that should name this vessel and doesn't is no evidence of anything.
pub fn is_for(form: Form, vessel: Subject) -> Bool {
  claim result == belongs(form, vessel.identity)

  entry = form.vessel() else return true
  entry.is_named() and entry.identity() == vessel.identity
}

fn read_roll(rules: Rules, kind: Kind, lists: [Form], vessel: Subject) -> Roll {
  entries = lists.flat_map(form => form.entries.filter(entry => entry.kind == kind))
  head_counts = vessel.answers.filter(answer => {
    answer.value is not none and rules.question(answer.question).counts == kind
  })

  denials = lists.flat_map(form => form.denials.filter(each => each.0 == kind)).map(each => each.1)
  is_said_empty =
    denials.size > 0 or (head_counts.size > 0 and head_counts.all(count => fewest(count) == 0))

  // No boat sails itself, so an empty list of people is one that's still to be given.
  is_given = entries.size > 0 or (is_said_empty and kind != :person)
  Roll { kind, entries, head_counts, denials, is_given }
}

// Returns how many there are at least, by this head count.
pub fn fewest(count: Answer) -> Amount {
  match count.value {
    some(:number(amount)) => amount
    some(:word("yes")) => 1
    some(:word("no")) => 0
    else => panic("a head count is a number, or yes or no")
  }
}

pub fn Roll.size(self) -> Amount { Amount(1) * @entries.size }

fn Roll.is_short(self) -> Bool {
  @entries.any(entry => not entry.is_named()) or @head_counts.any(count => fewest(count) > @size())
}

// Until the list is given, everyone whom a form names is checked, which may save a second reply.
fn members(roll: Roll, forms: [Form]) -> List<Subject> {
  mentions = forms.flat_map(form => form.entries.filter(entry => entry.kind == roll.kind))
  var found = Map<Identity, Subject>()
  for entry in if roll.is_given { roll.entries } else { mentions } {
    if not entry.is_named() { continue }
    identity = entry.identity()
    if not found.has(identity) { found[identity] = Subject { identity, name: entry.name } }
  }

  for entry in mentions {
    if edit found.get(entry.identity()) is some(member) { member.answers.extend(entry.answers) }
  }

  found.values()
}

fn stand_in(kind: Kind) -> Subject {
  name = "Any {kind.name} not yet listed"
  Subject { identity: Identity { kind, key: "" }, name, is_stand_in: true }
}

fn papers_in(rules: Rules, form: Form) -> List<Paper> {
  claim every paper in result {
    any entry in form.entries {
      is_holder(entry, form, rules) and is_paper_of(paper, entry, form)
    }
  }

  claim every entry in form.entries {
    if is_holder(entry, form, rules) {
      any paper in result { is_paper_of(paper, entry, form) }
    }
  }

  kinds = rules.document(form.document).names
  dates = form.dates()
  form.entries.filter(entry => entry.is_named() and kinds.has(entry.kind)).map(entry => Paper {
    document: form.document,
    holder: entry.identity(),
    dates,
    place: form.place,
  })
}

// The rest of this file states the rules for the claims.

// No day is made up, and none that an answer leads to is left out.
pub spec fn are_days_of(days: [Day], date: DateRule, subject: Subject, boat: Boat) -> Bool {
  match date.base {
    :fixed(start) => days.size == 1 and is_shifted(start, date.shift, days[0])
    :answer(question, :vessel) => follow_from(days, boat.vessel.answers, question, date.shift)
    :answer(question, _) => follow_from(days, subject.answers, question, date.shift)
  }
}

spec fn follow_from(days: [Day], answers: [Answer], question: Text, shift: Shift) -> Bool {
  (every day in days {
    any answer in answers { answer.question == question and leads_to(answer, shift, day) }
  })
    and every answer in answers {
      if answer.question == question and answer.value is not none {
        any day in days { leads_to(answer, shift, day) }
      }
    }
}

spec fn leads_to(answer: Answer, shift: Shift, day: Day) -> Bool {
  answer.value is some(:date(start)) and is_shifted(start, shift, day)
}

// The form names this vessel, or isn't of a sort that names one.
pub spec fn belongs(form: Form, vessel: Identity) -> Bool {
  if form.entries.size > 0 and form.entries[0].kind == :vessel {
    form.entries[0].name != "" and form.entries[0].identity() == vessel
  } else {
    true
  }
}

// There's a paper for each name on each of this vessel's forms, and there are no others.
pub spec fn are_papers_of(papers: [Paper], forms: [Form], vessel: Identity, rules: Rules) -> Bool {
  (every paper in papers {
    any form in forms {
      belongs(form, vessel) and any entry in form.entries {
        is_holder(entry, form, rules) and is_paper_of(paper, entry, form)
      }
    }
  })
    and every form in forms {
      every entry in form.entries {
        if belongs(form, vessel) and is_holder(entry, form, rules) {
          any paper in papers { is_paper_of(paper, entry, form) }
        }
      }
    }
}

// Being on a list doesn't make it one's paper.
spec fn is_holder(entry: Entry, form: Form, rules: Rules) -> Bool {
  entry.name != ""
    and rules.documents.get(form.document) is some(document)
    and document.names.has(entry.kind)
}

spec fn is_paper_of(paper: Paper, entry: Entry, form: Form) -> Bool {
  paper.holder == entry.identity() and paper.document == form.document and states(form, paper.dates)
}
