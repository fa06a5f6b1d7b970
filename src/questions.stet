// Raises what hasn't been answered: each blank on a form, and all that a decision is waiting for.
import ./boat { Boat }
import ./conditions { candidates, fires, holds, passes_all }
import ./duties { Duty, demand }
import ./forms { Entry, Form, values_of }
import ./holders { named_holders }
import ./offers { dates_to_ask, offered }
import ./papers { Identity, Kind, is_supplied }
import ./queries { Fault, Query, left_out, unclear, write_question }
import ./renewals { roles }
import ./reply { Item, Topic, is_raised }
import ./rules { Clause, DateField, DateRule, Need, Rules }
import ./strangers { addressee, is_asked_of }
import ./subjects { Subject }

// Each thing is asked once, for the first reason that comes up.
type Questions { asked: Map<Topic, Query> = Map() }
  claim every method {
    every topic: Topic {
      if (old @asked).has(topic) { @asked.has(topic) }
    }
  }

pub fn ask_questions(rules: Rules, forms: [Form], boat: Boat, duties: [Duty]) -> List<Item> {
  claim raises_blanks(result, forms, boat, rules)
  claim raises_awaited(result, duties, boat)

  var questions = Questions {}
  questions.go_through_rolls(boat)
  questions.go_through_duties(duties, rules, boat)
  questions.go_through_forms(forms, rules)
  questions.items(rules)
}

fn Questions.go_through_rolls(edit self, boat: Boat) {
  claim every roll in boat.rolls { roll.is_given or @asked.has(:list(roll.kind)) }

  for roll in boat.rolls {
    if not roll.is_given { @ask_list(roll.kind) }
  }
}

fn Questions.go_through_duties(edit self, duties: [Duty], rules: Rules, boat: Boat) {
  claim every duty in duties {
    every topic: Topic {
      if awaits(duty, topic, boat) { @asked.has(topic) }
    }
  }

  for duty in duties {
    if duty.applies == :unknown { @ask_conditions(duty, rules, boat) }
    if duty.is_open() { @ask_dates(duty, rules, boat) }
  }
}

fn Questions.go_through_forms(edit self, forms: [Form], rules: Rules) {
  claim every form in forms {
    every topic: Topic {
      if is_blank_on(form, topic, rules) { @asked.has(topic) }
    }
  }

  for form in forms { @go_through_form(form, rules) }
}

fn Questions.items(self, rules: Rules) -> List<Item> {
  claim every topic: Topic {
    if @asked.has(topic) { is_raised(result, :question, topic) }
  }

  var items = List<Item>()
  for topic, query in @asked { items.push(write_question(topic, query, rules)) }
  items
}

fn Questions.ask(edit self, topic: Topic, headline: Str, reason: Str) {
  claim @asked.has(topic)

  if not @asked.has(topic) { @asked[topic] = Query { headline, reason } }
}

fn Questions.add_faults(edit self, topic: Topic, take faults: List<Fault>) {
  edit query = @asked.get(topic) else panic("a question is asked before its faults are added")
  query.faults.append(faults)
}

table list_wording(kind: Kind) -> Str {
  :vessel => "Which vessel is it?"
  :person => "Who is aboard?"
  :animal => "Which animals are aboard?"
  :port   => "Which ports have you called at?"
  :cargo  => "What cargo do you carry?"
}

fn Questions.ask_list(edit self, kind: Kind) {
  claim @asked.has(:list(kind))

  reason = "The papers that you owe depend on it, and silence isn't taken to mean none."
  @ask(:list(kind), list_wording(kind), reason)
}

fn Questions.ask_answer(
  edit self,
  identity: Identity,
  name: Str,
  key: Str,
  reason: Str,
  rules: Rules,
) {
  claim @asked.has(:answer(identity, key))

  @ask(:answer(identity, key), "{name}: {rules.question(key).wording}", reason)
}

fn Questions.ask_date(edit self, place: Str, document: Str, field: DateField, reason: Str) {
  claim @asked.has(:date(place, field))

  @ask(:date(place, field), "The {document} in {place}: {field.wording}", reason)
}

fn Questions.ask_name(edit self, place: Str, document: Str, kind: Kind) {
  claim @asked.has(:name(place, kind))

  @ask(
    :name(place, kind),
    "The {document} in {place}: Which {kind.name} is meant?",
    "A form counts only for the {kind.name} that it names.",
  )
}

// Asks what a decision waits for, unless some form answers it. A stand-in can't be asked anything,
// so the list that it stands for is raised instead.
fn Questions.ask_awaited(edit self, subject: Subject, key: Str, reason: Str, rules: Rules) {
  claim every topic: Topic {
    if is_unsaid(topic, subject, key) { @asked.has(topic) }
  }

  if subject.is_stand_in or values_of(subject.answers, key).size > 0 { return }
  @ask_answer(subject.identity, subject.name, key, reason, rules)
}

fn Questions.ask_base(
  edit self,
  date: DateRule,
  subject: Subject,
  reason: Str,
  rules: Rules,
  boat: Boat,
) {
  claim every topic: Topic {
    if is_unsaid_base(topic, date, subject, boat) { @asked.has(topic) }
  }

  :answer(key, about) = date.base else return
  @ask_awaited(if about == :vessel { boat.vessel } else { subject }, key, reason, rules)
}

// Leaves out a question whose answer could no longer change the outcome.
fn Questions.ask_conditions(edit self, duty: Duty, rules: Rules, boat: Boat) {
  claim every topic: Topic {
    if any trigger in duty.requirement.triggers {
      trigger_awaits(topic, trigger, duty.subject, boat)
    } {
      @asked.has(topic)
    }
  }

  reason = "It decides whether \"{duty.requirement.name}\" applies."
  for trigger in duty.requirement.triggers {
    if fires(trigger, duty.subject, boat) != :unknown { continue }
    for clause in trigger { @ask_clause(clause, duty.subject, reason, rules, boat) }
  }
}

fn Questions.ask_clause(
  edit self,
  clause: Clause,
  subject: Subject,
  reason: Str,
  rules: Rules,
  boat: Boat,
) {
  claim every topic: Topic {
    if clause_awaits(topic, clause, subject, boat) { @asked.has(topic) }
  }

  if holds(clause, subject, boat) != :unknown { return }
  for candidate in candidates(clause, subject, boat) {
    if passes_all(clause.conditions, candidate, boat) != :unknown { continue }
    for condition in clause.conditions {
      @ask_awaited(candidate, condition.question, reason, rules)
      if condition.check is :date(_, date) { @ask_base(date, candidate, reason, rules, boat) }
    }
  }
}

fn Questions.ask_dates(edit self, duty: Duty, rules: Rules, boat: Boat) {
  claim every topic: Topic {
    if dates_await(topic, duty, boat) { @asked.has(topic) }
  }

  reason = "The dates for \"{duty.requirement.name}\" can't be checked without it."
  for choice, needs in duty.requirement.alternatives {
    for need in needs {
      invariant every done in duty.requirement.alternatives[..choice] {
        every each in done { has_bases(@asked, each, duty.subject, boat) }
      }

      for term in need.terms { @ask_base(term.date, duty.subject, reason, rules, boat) }
      @ask_lacking(need, duty, reason, rules, boat)
    }
  }
}

// Asks for the dates that the papers leave out, unless they meet the need without them.
fn Questions.ask_lacking(edit self, need: Need, duty: Duty, reason: Str, rules: Rules, boat: Boat) {
  wanted = demand(need, duty.subject, boat)
  papers = offered(wanted, duty, boat)
  if is_supplied(papers, duty.subject.identity, wanted) == :yes { return }
  for role in roles(papers, wanted) {
    for field in dates_to_ask(role, wanted) {
      @ask_date(role.form.place, rules.document(need.document).name, field, reason)
    }
  }
}

// Asks for each name, answer and date that's blank on the form, and each name or answer that it has
// to give and leaves out, whether or not a decision waits for it.
fn Questions.go_through_form(edit self, form: Form, rules: Rules) {
  claim every topic: Topic {
    if is_blank_on(form, topic, rules) { @asked.has(topic) }
  }

  document = rules.document(form.document)
  for at, kind in document.names {
    invariant every done in document.names[..at] {
      @asked.has(:name(form.place, done)) or any entry in form.entries { entry.kind == done }
    }

    if not form.entries.any(entry => entry.kind == kind) {
      @ask_name(form.place, document.name, kind)
    }
  }

  @go_through_entries(form, rules)
  @go_through_dates(form, document.name)
}

fn Questions.go_through_entries(edit self, form: Form, rules: Rules) {
  claim every entry in form.entries { is_dealt_with(entry, form, rules, @asked) }

  answered = answered_for_holders(form, rules)
  for entry in form.entries {
    if not entry.is_named() {
      @ask_name(entry.place, rules.document(form.document).name, entry.kind)
    }

    @go_through_answers(entry, form, answered, rules)
  }
}

// Whom a line is about, and its question.
type Answered = Set<(Identity, Text)>

// The same name twice is one holder, whose answers may be below either. On a list it may be two.
fn answered_for_holders(form: Form, rules: Rules) -> Answered {
  claim has_only_holders_lines(result, form, rules)

  holders = named_holders(form, rules)
  Set.of(holders.flat_map(entry => entry.answers.map(line => (entry.identity(), line.question))))
}

fn Questions.go_through_answers(
  edit self,
  entry: Entry,
  form: Form,
  answered: Answered,
  rules: Rules,
) {
  proved require has_only_holders_lines(answered, form, rules)

  claim every identity: Identity {
    every key: Text {
      if is_asked_of(entry, identity) and is_unanswered(entry, key, form, rules) {
        @asked.has(:answer(identity, key))
      }
    }
  }

  (identity, name) = addressee(entry)
  for key, _ in rules.questions {
    // The proof can find this by itself, but not reliably.
    invariant every done: Text {
      if not _rest.has(done) and is_unanswered(entry, done, form, rules) {
        @asked.has(:answer(identity, done))
      }
    }

    faults = answer_faults(entry, key, form, answered, rules)
    if faults.is_empty() { continue }
    reason = "It's a question on the {rules.document(form.document).name}."
    @ask_answer(identity, name, key, reason, rules)
    @add_faults(:answer(identity, key), faults)
  }
}

// Returns each way in which the entry fails to answer this question.
fn answer_faults(
  entry: Entry,
  key: Text,
  form: Form,
  answered: Answered,
  rules: Rules,
) -> List<Fault> {
  proved require has_only_holders_lines(answered, form, rules)

  claim if is_unanswered(entry, key, form, rules) { not result.is_empty() }

  question = rules.question(key)
  lines = entry.answers.filter(answer => answer.question == key)
  is_left_out = lines.is_empty()
    and question.about == entry.kind
    and rules.document(form.document).asks.has(key)
    and not answered.has((entry.identity(), key))
  if is_left_out { return [left_out(form, rules)] }
  lines.filter(line => line.value is none).map(line => unclear(line, form, question.format))
}

fn Questions.go_through_dates(edit self, form: Form, document: Str) {
  claim every field: DateField {
    if has_blank_date(form, field) { @asked.has(:date(form.place, field)) }
  }

  for done, field in DateField.all {
    invariant every each: DateField {
      if Int(each) < done and has_blank_date(form, each) { @asked.has(:date(form.place, each)) }
    }

    for line in form.date_lines {
      if line.question != field.label or line.value is not none { continue }
      @ask_date(form.place, document, field, "A date is never guessed.")
      @add_faults(:date(form.place, field), [unclear(line, form, :date)])
    }
  }
}

// The rest of this file states the rules for the claims.

// Each list that isn't given is asked for, and so is each blank on each form.
pub spec fn raises_blanks(items: [Item], forms: [Form], boat: Boat, rules: Rules) -> Bool {
  (every roll in boat.rolls {
    roll.is_given or is_raised(items, :question, :list(roll.kind))
  })
    and every form in forms {
      every topic: Topic {
        if is_blank_on(form, topic, rules) { is_raised(items, :question, topic) }
      }
    }
}

spec fn is_blank_on(form: Form, topic: Topic, rules: Rules) -> Bool {
  match topic {
    :answer(identity, key) => any entry in form.entries {
      is_asked_of(entry, identity) and is_unanswered(entry, key, form, rules)
    }
    :date(place, field) => place == form.place and has_blank_date(form, field)
    :name(place, kind) => (any entry in form.entries {
      entry.name == "" and entry.kind == kind and entry.place == place
    })
      or (place == form.place
        and rules.documents.get(form.document) is some(document)
        and document.names.has(kind)
        and every entry in form.entries { entry.kind != kind })
    else => false
  }
}

spec fn has_blank_date(form: Form, field: DateField) -> Bool {
  any line in form.date_lines { line.question == field.label and line.value is none }
}

// Its name, if that's blank, and each of its blank answers have been asked.
spec fn is_dealt_with(entry: Entry, form: Form, rules: Rules, asked: Map<Topic, Query>) -> Bool {
  (entry.name != "" or asked.has(:name(entry.place, entry.kind))) and every identity: Identity {
    every key: Text {
      if is_asked_of(entry, identity) and is_unanswered(entry, key, form, rules) {
        asked.has(:answer(identity, key))
      }
    }
  }
}

// It has a line with no clear answer, or the form asks it and has no line for it, either here or
// where it names the same holder again.
spec fn is_unanswered(entry: Entry, key: Text, form: Form, rules: Rules) -> Bool {
  question = rules.questions.get(key) else return false
  (any line in entry.answers { line.question == key and line.value is none })
    or (question.about == entry.kind
      and rules.documents.get(form.document) is some(document)
      and document.asks.has(key)
      and (every line in entry.answers { line.question != key })
      and not has_holders_line(form, entry.identity(), key, rules))
}

spec fn has_holders_line(form: Form, holder: Identity, key: Text, rules: Rules) -> Bool {
  rules.documents.get(form.document) is some(document)
    and document.names.has(holder.kind)
    and any entry in form.entries {
      entry.name != ""
        and entry.identity() == holder
        and any line in entry.answers { line.question == key }
    }
}

spec fn has_only_holders_lines(answered: Answered, form: Form, rules: Rules) -> Bool {
  every each in answered { has_holders_line(form, each.0, each.1, rules) }
}

// What a decision waits for is asked, even if it's on a form that wasn't sent.
pub spec fn raises_awaited(items: [Item], duties: [Duty], boat: Boat) -> Bool {
  every duty in duties {
    every topic: Topic {
      if awaits(duty, topic, boat) { is_raised(items, :question, topic) }
    }
  }
}

spec fn awaits(duty: Duty, topic: Topic, boat: Boat) -> Bool {
  (duty.is_open() and dates_await(topic, duty, boat))
    or (duty.applies == :unknown and any trigger in duty.requirement.triggers {
      trigger_awaits(topic, trigger, duty.subject, boat)
    })
}

spec fn dates_await(topic: Topic, duty: Duty, boat: Boat) -> Bool {
  any needs in duty.requirement.alternatives {
    any need in needs {
      any term in need.terms { is_unsaid_base(topic, term.date, duty.subject, boat) }
    }
  }
}

// Each unanswered question that its dates are measured from has been asked.
spec fn has_bases(asked: Map<Topic, Query>, need: Need, subject: Subject, boat: Boat) -> Bool {
  every term in need.terms {
    every topic: Topic {
      if is_unsaid_base(topic, term.date, subject, boat) { asked.has(topic) }
    }
  }
}

spec fn trigger_awaits(topic: Topic, trigger: [Clause], subject: Subject, boat: Boat) -> Bool {
  fires(trigger, subject, boat) == :unknown
    and any clause in trigger { clause_awaits(topic, clause, subject, boat) }
}

spec fn clause_awaits(topic: Topic, clause: Clause, subject: Subject, boat: Boat) -> Bool {
  holds(clause, subject, boat) == :unknown and any each in candidates(clause, subject, boat) {
    passes_all(clause.conditions, each, boat) == :unknown and any condition in clause.conditions {
      is_unsaid(topic, each, condition.question)
        or (condition.check is :date(_, date) and is_unsaid_base(topic, date, each, boat))
    }
  }
}

spec fn is_unsaid_base(topic: Topic, date: DateRule, subject: Subject, boat: Boat) -> Bool {
  match date.base {
    :fixed(_) => false
    :answer(key, :vessel) => is_unsaid(topic, boat.vessel, key)
    :answer(key, _) => is_unsaid(topic, subject, key)
  }
}

spec fn is_unsaid(topic: Topic, subject: Subject, key: Str) -> Bool {
  topic is :answer(identity, question)
    and identity == subject.identity
    and question == key
    and not subject.is_stand_in
    and every answer in subject.answers { answer.question != key or answer.value is none }
}
