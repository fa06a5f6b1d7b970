// Compares names, dates, head counts and other answers across the forms.
import ./boat { Boat, belongs, is_for }
import ./conditions { is_refuted, passes }
import ./fields { key_of }
import ./forms { Answer, Form, differ, values_of }
import ./holders { has_rival_holders, names_too_many }
import ./papers { Identity, Kind }
import ./reply { Item, Topic, is_raised }
import ./rolls { Roll, fewest }
import ./rules { DateField, Rules }
import ./subjects { Subject }
import ./values { Amount, day_text }

pub fn compare(rules: Rules, forms: [Form], boat: Boat) -> List<Item> {
  claim raises_disagreements(result, forms, boat, rules)

  everyone = boat.subjects + boat.strangers.all
  check_forms(rules, forms, boat)
    + check_rolls(rules, everyone, boat)
    + check_subjects(rules, everyone, boat)
}

fn check_forms(rules: Rules, forms: [Form], boat: Boat) -> List<Item> {
  claim every form in forms {
    raises_names(result, form, boat)
      and raises_holders(result, form, rules)
      and raises_dates(result, form)
  }

  known = Set.of(boat.subjects.map(subject => subject.identity))
  var items = List<Item>()
  for at, form in forms {
    invariant every done in forms[..at] {
      raises_names(items, done, boat)
        and raises_holders(items, done, rules)
        and raises_dates(items, done)
    }

    items += wrong_names(form, known, rules, boat)
      + rival_holders(form, rules)
      + wrong_dates(form, rules)
  }

  items
}

fn check_rolls(rules: Rules, everyone: [Subject], boat: Boat) -> List<Item> {
  claim every roll in boat.rolls {
    raises_repeats(result, roll)
      and raises_counts(result, roll)
      and raises_references(result, roll, everyone, rules)
  }

  var items = List<Item>()
  for at, roll in boat.rolls {
    invariant every done in boat.rolls[..at] {
      raises_repeats(items, done)
        and raises_counts(items, done)
        and raises_references(items, done, everyone, rules)
    }

    items += repeats(roll) + wrong_counts(roll, rules) + wrong_references(roll, rules, everyone)
  }

  items
}

fn check_subjects(rules: Rules, everyone: [Subject], boat: Boat) -> List<Item> {
  claim every subject in everyone {
    raises_conflicts(result, subject, rules) and raises_bounds(result, subject, rules, boat)
  }

  var items = List<Item>()
  for at, subject in everyone {
    invariant every done in everyone[..at] {
      raises_conflicts(items, done, rules) and raises_bounds(items, done, rules, boat)
    }

    items += conflicts(subject, rules) + out_of_bounds(subject, rules, boat)
  }

  items
}

fn inconsistent(topic: Topic, headline: Str, reason: Str, take details: List<Text>) -> Item {
  Item { part: :inconsistent, topic, headline, reason, details }
}

// Quotes each clear answer to the question, and says where it is.
fn quotes(answers: [Answer], question: Str) -> List<Text> {
  answers
    .filter(answer => answer.question == question and answer.value is not none)
    .map(answer => "{answer.place} says {answer.typed}.")
}

fn wrong_names(form: Form, known: Set<Identity>, rules: Rules, boat: Boat) -> List<Item> {
  proved require every identity in known {
    any subject in boat.subjects { subject.identity == identity }
  }

  claim raises_names(result, form, boat)

  document = rules.document(form.document).name
  if form.vessel() is some(vessel) and not is_for(form, boat.vessel.identity) {
    if not vessel.is_named() { return [] }  // That's raised as a question.
    return [
      inconsistent(
        :name(vessel.place, :vessel),
        "The {document} in {vessel.place} is for {vessel.name}, and not {boat.vessel.name}",
        "A form counts only for the vessel that it names, so this one wasn't used.",
        ["Correct the name, or withdraw the form."],
      ),
    ]
  }

  unlisted = form.entries.filter(entry => entry.is_named() and not known.has(entry.identity()))
  unlisted.map(entry => {
    list = rules.list_name(entry.kind)
    inconsistent(
      :name(entry.place, entry.kind),
      "The {document} in {entry.place} names {entry.name}, who isn't on the {list}",
      "A form counts only for the {entry.kind.name} that it names, spelled as on the {list}.",
      ["Correct the name, add it to the {list}, or withdraw the form."],
    )
  })
}

fn rival_holders(form: Form, rules: Rules) -> List<Item> {
  claim raises_holders(result, form, rules)

  document = rules.document(form.document).name
  Kind.all.filter(kind => has_rival_holders(form, kind, rules)).map(kind => {
    holders = form.named(kind).group_by(entry => entry.identity())
    inconsistent(
      :holders(form.place, kind),
      "The {document} in {form.place} names more than one {kind.name}",
      "It can be the paper of only one, so it counts for none of them.",
      holders.map((_, same) => "{same[0].place} names {same[0].name}.")
        + ["Send a separate form for each."],
    )
  })
}

fn wrong_dates(form: Form, rules: Rules) -> List<Item> {
  claim raises_dates(result, form)

  name = "The {rules.document(form.document).name} in {form.place}"
  var items = List<Item>()
  for field in DateField.all {
    if values_of(form.date_lines, field.label).size > 1 {
      headline = "{name} gives different dates for \"{field.label}\""
      items.push(
        inconsistent(
          :date(form.place, field),
          headline,
          "Only one can be right.",
          quotes(form.date_lines, field.label),
        )
      )
    }
  }

  if form.dates().period().is_empty() {
    details = form.date_lines.map(line => "{line.place} says {line.question}: {line.typed}.")
    items.push(
      inconsistent(
        :span(form.place),
        "{name} expires before it begins",
        "One of its dates is wrong.",
        details,
      )
    )
  }

  items
}

fn repeats(roll: Roll) -> List<Item> {
  claim raises_repeats(result, roll)

  var items = List<Item>()
  named = roll.entries.filter(entry => entry.is_named())
  groups = named.group_by(entry => entry.identity())
  for identity, same in groups {
    invariant every done, group in groups {
      if not _rest.has(done) and group.size > 1 { is_inconsistent(items, :repeat(done)) }
    }

    if same.size == 1 { continue }
    items.push(
      inconsistent(
        :repeat(identity),
        "{same[0].name} is listed {same.size} times",
        "Papers go by name, and one paper can't count for two.",
        same.map(entry => "It's in {entry.place}.")
          + ["List each once. If two share a name, tell them apart on every form, as by \"Jr\"."],
      )
    )
  }

  items
}

fn is_wrong_count(count: Answer, size: Amount) -> Bool {
  if count.value is some(:word("yes")) { size == 0 } else { fewest(count) != size }
}

fn quote_count(count: Answer, rules: Rules) -> Text {
  "{count.place} says {rules.question(count.question).name}: {count.typed}."
}

// With no list to check them by, the head counts still have to agree with each other. Two answers
// to one question are left to `conflicts`.
fn rival_counts(roll: Roll, rules: Rules) -> List<Item> {
  claim if have_rivals(roll.head_counts) { is_inconsistent(result, :list(roll.kind)) }

  counts = roll.head_counts
  are_at_odds = counts.any(exact => {
    exact.value is not some(:word("yes"))
      and counts.any(
        other => other.question != exact.question and is_wrong_count(other, fewest(exact))
      )
  })

  if not are_at_odds { return [] }
  details = counts.map(count => quote_count(count, rules))
  [
    inconsistent(
      :list(roll.kind),
      "The counts of {roll.kind.plural} differ",
      "Only one can be right.",
      details,
    ),
  ]
}

fn wrong_counts(roll: Roll, rules: Rules) -> List<Item> {
  claim raises_counts(result, roll)

  if not roll.is_given { return rival_counts(roll, rules) }
  var claims = roll.head_counts
    .filter(count => is_wrong_count(count, roll.size()))
    .map(count => quote_count(count, rules))
  if roll.entries.size > 0 {
    claims += roll.denials.map(place => "{place} says {roll.kind.name}: none.")
  }

  if claims.is_empty() { return [] }

  list = rules.list_name(roll.kind)
  names = roll.entries.map(entry => if entry.is_named() { entry.name } else { "(no name)" })
  listed = if names.is_empty() { "none" } else { "{names.size}: {names.join(", ")}" }
  [
    inconsistent(
      :list(roll.kind),
      "The count of {roll.kind.plural} doesn't match the {list}",
      "Each one that's counted has to be listed, and each one that's listed has to be counted.",
      claims + ["The {list} has {listed}."],
    ),
  ]
}

// Finds answers, such as the skipper's name, that should be on this list and aren't.
fn wrong_references(roll: Roll, rules: Rules, everyone: [Subject]) -> List<Item> {
  claim raises_references(result, roll, everyone, rules)

  if not roll.is_given { return [] }
  names = Set.of(roll.entries.map(entry => key_of(entry.name)))
  var items = List<Item>()
  for subject in everyone {
    for answer in subject.answers {
      question = rules.question(answer.question)
      if question.format == :name(roll.kind)
          and answer.value is some(:word(key))
          and not names.has(key) {
        list = rules.list_name(roll.kind)
        items.push(
          inconsistent(
            :reference(answer.place),
            "{subject.name}: \"{question.name}\" is {answer.typed}, but the {list} has no such {roll.kind.name}",
            "A name has to be the same on every form.",
            ["Correct it in {answer.place}, or on the {list}."],
          )
        )
      }
    }
  }

  items
}

fn conflicts(subject: Subject, rules: Rules) -> List<Item> {
  claim raises_conflicts(result, subject, rules)

  var items = List<Item>()
  for key, question in rules.questions {
    if values_of(subject.answers, key).size > 1 {
      headline = "{subject.name}: the answers for \"{question.name}\" differ"
      items.push(
        inconsistent(
          :answer(subject.identity, key),
          headline,
          "Only one can be right.",
          quotes(subject.answers, key),
        )
      )
    }
  }

  items
}

fn out_of_bounds(subject: Subject, rules: Rules, boat: Boat) -> List<Item> {
  claim raises_bounds(result, subject, rules, boat)

  var items = List<Item>()
  for key, question in rules.questions {
    for bound in question.bounds {
      if passes(bound, subject, boat) != :no { continue }
      var details = quotes(subject.answers, key)
      if bound.check is :date(_, date) {
        days = boat.days(date, subject).map(day => day_text(day))
        details.push("By your forms, {date.text} is {days.join(" or ")}.")
      }

      headline = "{subject.name}: \"{question.name}\" can't be right"
      items.push(
        inconsistent(
          :bound(subject.identity, key, bound.text),
          headline,
          "It must be {bound.text}.",
          details,
        )
      )
    }
  }

  items
}

// The rest of this file states the rules for the claims.

pub spec fn raises_disagreements(items: [Item], forms: [Form], boat: Boat, rules: Rules) -> Bool {
  everyone = boat.subjects + boat.strangers.all
  (every form in forms {
    raises_names(items, form, boat)
      and raises_holders(items, form, rules)
      and raises_dates(items, form)
  })
    and (every roll in boat.rolls {
      raises_repeats(items, roll)
        and raises_counts(items, roll)
        and raises_references(items, roll, everyone, rules)
    })
    and every subject in everyone {
      raises_conflicts(items, subject, rules) and raises_bounds(items, subject, rules, boat)
    }
}

spec fn is_inconsistent(items: [Item], topic: Topic) -> Bool {
  is_raised(items, :inconsistent, topic)
}

// A form is for this vessel, and names only those who are aboard, or else it's raised.
spec fn raises_names(items: [Item], form: Form, boat: Boat) -> Bool {
  if belongs(form, boat.vessel.identity) {
    every entry in form.entries {
      entry.name == ""
        or (any subject in boat.subjects { subject.identity == entry.identity() })
        or is_inconsistent(items, :name(entry.place, entry.kind))
    }
  } else {
    form.entries[0].name == "" or is_inconsistent(items, :name(form.entries[0].place, :vessel))
  }
}

spec fn raises_holders(items: [Item], form: Form, rules: Rules) -> Bool {
  every kind: Kind {
    if names_too_many(form, kind, rules) { is_inconsistent(items, :holders(form.place, kind)) }
  }
}

spec fn raises_dates(items: [Item], form: Form) -> Bool {
  every field: DateField {
    if differ(form.date_lines, field.label) { is_inconsistent(items, :date(form.place, field)) }
  }
}

spec fn raises_repeats(items: [Item], roll: Roll) -> Bool {
  named = roll.entries.filter(entry => entry.is_named())
  every entry in named {
    if named.filter(other => other.identity() == entry.identity()).size > 1 {
      is_inconsistent(items, :repeat(entry.identity()))
    }
  }
}

// An answer that's a name, such as the skipper's, is on its list, or else it's raised.
spec fn raises_references(items: [Item], roll: Roll, everyone: [Subject], rules: Rules) -> Bool {
  every subject in everyone {
    every answer in subject.answers {
      if roll.is_given and is_off_the_list(answer, roll, rules) {
        is_inconsistent(items, :reference(answer.place))
      }
    }
  }
}

spec fn is_off_the_list(answer: Answer, roll: Roll, rules: Rules) -> Bool {
  rules.questions.get(answer.question) is some(question)
    and question.format == :name(roll.kind)
    and answer.value is some(:word(key))
    and every entry in roll.entries { key_of(entry.name) != key }
}

spec fn raises_conflicts(items: [Item], subject: Subject, rules: Rules) -> Bool {
  every key, _ in rules.questions {
    if differ(subject.answers, key) { is_inconsistent(items, :answer(subject.identity, key)) }
  }
}

spec fn raises_bounds(items: [Item], subject: Subject, rules: Rules, boat: Boat) -> Bool {
  every key, question in rules.questions {
    every bound in question.bounds {
      if is_refuted(bound, subject, boat) {
        is_inconsistent(items, :bound(subject.identity, key, bound.text))
      }
    }
  }
}

spec fn raises_counts(items: [Item], roll: Roll) -> Bool {
  size = roll.entries.size
  is_wrong = if roll.is_given {
    (size > 0 and roll.denials.size > 0)
      or any count in roll.head_counts { not allows(count, 10_000 * size) }
  } else {
    have_rivals(roll.head_counts)
  }

  not is_wrong or is_inconsistent(items, :list(roll.kind))
}

// One of them gives a number, or says no, and another question's answer doesn't allow that.
spec fn have_rivals(counts: [Answer]) -> Bool {
  any one in counts {
    any other in counts {
      one.question != other.question and match one.value {
        some(:number(amount)) => not allows(other, amount.units)
        some(:word("no")) => not allows(other, 0)
        else => false
      }
    }
  }
}

// `units` are an Amount's, of which 10,000 make one.
spec fn allows(count: Answer, units: Int) -> Bool {
  match count.value {
    some(:number(amount)) => amount.units == units
    some(:word("yes")) => units != 0
    else => units == 0
  }
}
