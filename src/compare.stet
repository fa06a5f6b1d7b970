// Compares names, dates, head counts and other answers across the forms.
import ./boat { Boat, Roll, Subject, fewest, is_for }
import ./conditions { passes }
import ./forms { Answer, Form, values_of }
import ./fields { key_of }
import ./papers { Identity }
import ./reply { Item }
import ./rules { DateField, Rules }
import ./values { Amount, day_text }

pub fn compare(rules: Rules, forms: [Form], boat: Boat) -> List<Item> {
  known = Set.of(boat.subjects.map(subject => subject.identity))
  forms.flat_map(form => wrong_names(form, known, rules, boat) + wrong_dates(form, rules))
    + boat.rolls.flat_map(
      roll => repeats(roll) + wrong_counts(roll, rules) + unlisted(roll, rules, boat)
    )
    + boat.subjects.flat_map(
      subject => conflicts(subject, rules) + out_of_bounds(subject, rules, boat)
    )
}

fn inconsistent(headline: Str, reason: Str, take details: List<Text>) -> Item {
  Item { part: :inconsistent, headline, reason, details }
}

// Quotes each clear answer to the question, and says where it is.
fn quotes(answers: [Answer], question: Str) -> List<Text> {
  answers
    .filter(answer => answer.question == question and answer.value is not none)
    .map(answer => "{answer.place} says {answer.typed}.")
}

fn wrong_names(form: Form, known: Set<Identity>, rules: Rules, boat: Boat) -> List<Item> {
  document = rules.document(form.document).name
  if form.vessel() is some(vessel) and not is_for(form, boat.vessel) {
    if not vessel.is_named() { return [] }  // That's raised as a question.
    return [
      inconsistent(
        "The {document} in {vessel.place} is for {vessel.name}, and not {boat.vessel.name}",
        "A form counts only for the vessel that it names, so this one wasn't used.",
        ["Correct the name, or withdraw the form."],
      ),
    ]
  }

  strangers = form.entries.filter(entry => entry.is_named() and not known.has(entry.identity()))
  strangers.map(entry => {
    list = rules.list_name(entry.kind)
    inconsistent(
      "The {document} in {entry.place} names {entry.name}, who isn't on the {list}",
      "A form counts only for the {entry.kind.name} that it names, spelled as on the {list}.",
      ["Correct the name, add it to the {list}, or withdraw the form."],
    )
  })
}

fn wrong_dates(form: Form, rules: Rules) -> List<Item> {
  name = "The {rules.document(form.document).name} in {form.place}"
  var items = List<Item>()
  for field in DateField.all {
    if values_of(form.date_lines, field.label).size > 1 {
      headline = "{name} gives different dates for \"{field.label}\""
      items.push(
        inconsistent(headline, "Only one can be right.", quotes(form.date_lines, field.label))
      )
    }
  }

  dates = form.dates()
  if dates.expires is some(:on(last))
      and [dates.issued, dates.starts].any(first => first is some(day) and day > last) {
    details = form.date_lines.map(line => "{line.place} says {line.question}: {line.typed}.")
    items.push(
      inconsistent("{name} expires before it begins", "One of its dates is wrong.", details)
    )
  }

  items
}

fn repeats(roll: Roll) -> List<Item> {
  var items = List<Item>()
  for _, same in roll.entries
      .filter(entry => entry.is_named())
      .group_by(entry => entry.identity()) {
    if same.size == 1 { continue }
    items.push(
      inconsistent(
        "{same[0].name} is listed {same.size} times",
        "Papers go by name, and one paper can't count for two.",
        same.map(entry => "It's in {entry.place}.")
          + ["List each once. If two share a name, tell them apart on every form, as by \"Jr\"."],
      )
    )
  }

  items
}

fn is_wrong_count(count: Answer, size: Amount) -> Bool {
  if count.value is some(:word("yes")) { size == 0 } else { fewest(count) != size }
}

fn quote_count(count: Answer, rules: Rules) -> Text {
  "{count.place} says {rules.question(count.question).name}: {count.typed}."
}

// With no list to check them by, the head counts still have to agree with each other. Two answers
// to one question are left to `conflicts`.
fn rival_counts(roll: Roll, rules: Rules) -> List<Item> {
  counts = roll.head_counts
  are_at_odds = counts.any(exact => {
    exact.value is not some(:word("yes"))
      and counts.any(
        other => other.question != exact.question and is_wrong_count(other, fewest(exact))
      )
  })

  if not are_at_odds { return [] }
  details = counts.map(count => quote_count(count, rules))
  [inconsistent("The counts of {roll.kind.plural} differ", "Only one can be right.", details)]
}

fn wrong_counts(roll: Roll, rules: Rules) -> List<Item> {
  if not roll.is_given { return rival_counts(roll, rules) }
  var claims = roll.head_counts
    .filter(count => is_wrong_count(count, roll.size()))
    .map(count => quote_count(count, rules))
  if roll.entries.size > 0 {
    claims += roll.denials.map(place => "{place} says {roll.kind.name}: none.")
  }

  if claims.is_empty() { return [] }

  list = rules.list_name(roll.kind)
  names = roll.entries.map(entry => if entry.is_named() { entry.name } else { "(no name)" })
  listed = if names.is_empty() { "none" } else { "{names.size}: {names.join(", ")}" }
  [
    inconsistent(
      "The count of {roll.kind.plural} doesn't match the {list}",
      "Each one that's counted has to be listed, and each one that's listed has to be counted.",
      claims + ["The {list} has {listed}."],
    ),
  ]
}

// Finds answers, such as the skipper's name, that should be on this list and aren't.
fn unlisted(roll: Roll, rules: Rules, boat: Boat) -> List<Item> {
  if not roll.is_given { return [] }
  names = Set.of(roll.entries.map(entry => key_of(entry.name)))
  var items = List<Item>()
  for subject in boat.subjects {
    for answer in subject.answers {
      question = rules.question(answer.question)
      if question.format == :name(roll.kind)
          and answer.value is some(:word(key))
          and not names.has(key) {
        list = rules.list_name(roll.kind)
        items.push(
          inconsistent(
            "{subject.name}: \"{question.name}\" is {answer.typed}, but the {list} has no such {roll.kind.name}",
            "A name has to be the same on every form.",
            ["Correct it in {answer.place}, or on the {list}."],
          )
        )
      }
    }
  }

  items
}

fn conflicts(subject: Subject, rules: Rules) -> List<Item> {
  var items = List<Item>()
  for key, question in rules.questions {
    if values_of(subject.answers, key).size > 1 {
      headline = "{subject.name}: the answers for \"{question.name}\" differ"
      items.push(inconsistent(headline, "Only one can be right.", quotes(subject.answers, key)))
    }
  }

  items
}

fn out_of_bounds(subject: Subject, rules: Rules, boat: Boat) -> List<Item> {
  var items = List<Item>()
  for key, question in rules.questions {
    for bound in question.bounds {
      if passes(bound, subject, boat) != :no { continue }
      var details = quotes(subject.answers, key)
      if bound.check is :date(_, date) {
        days = boat.days(date, subject).map(day => day_text(day))
        details.push("By your forms, {date.text} is {days.join(" or ")}.")
      }

      headline = "{subject.name}: \"{question.name}\" can't be right"
      items.push(inconsistent(headline, "It must be {bound.text}.", details))
    }
  }

  items
}
