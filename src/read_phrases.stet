// Reads the phrases in a requirement, such as "passport, valid on departure + 6 months".
import ./fields { Field, key_of, split_commas }
import ./papers { Kind, Order }
import ./rules {
  Check, Clause, Condition, DateBase, DateRule, DateTerm, Need, Question, Rules, arrival,
}
import ./sections { mistake }
import ./values { Distance, Shift, read_amount, read_day, two_readings }

pub fn read_need(rules: Rules, about: Kind, field: Field) -> Need {
  phrases = split_commas(key_of(field.value))
  key = phrases.first() else fail mistake(field, "expected a document")
  document = rules.documents.get(key) else fail mistake(field, "there's no document \"{key}\"")
  if not document.names.has(about) {
    fail mistake(field, "\"{key}\" doesn't name {about.one}, so it can't count for one")
  }

  var terms = phrases[1..].flat_map(phrase => read_terms(rules, about, phrase, field))
  if not terms.any(term => term.term is :valid | :valid_from) {
    date = read_date(rules, about, arrival, field)
    terms.push(DateTerm { term: :not_lapsed, date, words: ", in force on" })
  }

  Need { document: key, terms, is_renewable: document.is_renewable }
}

fn read_terms(rules: Rules, about: Kind, phrase: Str, field: Field) -> List<DateTerm> {
  if phrase.strip_prefix("valid on ") is some(day) {
    return [
      DateTerm { term: :valid, date: read_date(rules, about, day, field), words: ", valid on" },
    ]
  }

  if phrase.strip_prefix("valid from ") is some(span)
      and span.cut_text(" to ") is (from, some(to)) {
    return [
      DateTerm {
        term: :valid_from,
        date: read_date(rules, about, from, field),
        words: ", valid from",
      },
      DateTerm { term: :valid, date: read_date(rules, about, to, field), words: " to" },
    ]
  }

  for order in Order.all {
    if phrase.strip_prefix("issued {order.for_dates} ") is some(day) {
      date = read_date(rules, about, day, field)
      return [DateTerm { term: :issued(order), date, words: ", issued {order.for_dates}" }]
    }
  }

  fail mistake(
    field,
    `expected "valid on DATE", "valid from DATE to DATE", or "issued" and then `
      + `"before", "on or before", "after" or "on or after" a DATE`,
  )
}

pub fn read_trigger(rules: Rules, lines: [Field]) -> List<Clause> {
  var by_kind = Map<Kind, List<Condition>>()
  for field in lines {
    condition = read_condition(rules, field)
    question = rules.question(condition.question)
    edit conditions = by_kind.get_or_insert(question.about, [])
    conditions.push(condition)
    if leaves_no_choice(conditions.filter(each => each.question == condition.question), question) {
      fail mistake(
        field,
        "this can never hold, as it leaves no choice for \"{question.name}\": "
          + `put each alternative on its own "or when:" line`,
      )
    }
  }

  by_kind.map((about, conditions) => Clause { about, conditions })
}

// The conditions are all on this question. Only one that has choices can run out of them.
fn leaves_no_choice(conditions: [Condition], question: Question) -> Bool {
  choices: List<Text> = match question.format {
    :yes_or_no => ["yes", "no"]
    :choice(names) => names.map(name => key_of(name))
    else => return false
  }

  choices.all(choice => conditions.any(condition => match condition.check {
    :among(words) => not words.has(choice)
    :outside(words) => words.has(choice)
    else => panic("a condition suits its question's kind of answer")
  }))
}

fn read_condition(rules: Rules, field: Field) -> Condition {
  // A question's own name may have "is" in it, so the longest one that fits is meant.
  text = key_of(field.value)
  fitting = rules.questions.keys().filter(key => text.starts_with("{key} is "))
  question = fitting.max_by(key => key.size)
    else fail mistake(field, `expected the name of a question, and then "is"`)
  check = read_check(rules, rules.question(question), text.trim_prefix("{question} is "), field)
  Condition { question, check, text: field.value }
}

// Reads a line such as "must be: on or after arrival".
pub fn read_bound(rules: Rules, key: Str, field: Field) -> Condition {
  question = rules.question(key)
  if question.format is not (:number | :date) {
    fail mistake(field, `"must be" is for a number or a date`)
  }

  check = read_check(rules, question, key_of(field.value), field)
  Condition { question: key, check, text: field.value }
}

// Reads what follows "is".
fn read_check(rules: Rules, question: Question, text: Str, field: Field) -> Check {
  match question.format {
    :number => {
      for order in Order.all {
        rest = text.strip_prefix("{order.for_numbers} ") else continue
        if read_amount(rest) is some(limit) { return :amount(order, limit) }
        if two_readings(rest) is some(readings) {
          fail mistake(field, "\"{rest}\" could be read two ways: write {readings}")
        }
      }

      fail mistake(field, `expected "under", "at most", "at least" or "over", and a number`)
    }
    :date => {
      for order in Order.all {
        if text.strip_prefix("{order.for_dates} ") is some(rest) {
          return :date(order, read_date(rules, question.about, rest, field))
        }
      }

      fail mistake(field, `expected "before", "on or before", "after" or "on or after", and a date`)
    }
    :yes_or_no | :choice(_) => {
      // A choice may itself begin with "not", as "not vaccinated" does.
      is_negated = text.starts_with("not ") and question.format.read(text.cut(',').0) is none
      if is_negated {
        :outside(read_words(question, text.trim_prefix("not "), field))
      } else {
        :among(read_words(question, text, field))
      }
    }
    :text | :name(_) => {
      rest = text.strip_prefix("not ") else fail mistake(
        field,
        `a skipper's misspelling would waive this, so use "is not", or an answer that's "one of"`,
      )

      // Any text could be an answer here, so "British or French" would be taken for one.
      if rest.split_in(ascii_set(" ,")).any(word => word is "or" | "nor") {
        fail mistake(field, `separate the answers with a comma alone, without "or" or "nor"`)
      }

      :outside(read_words(question, rest, field))
    }
  }
}

fn read_words(question: Question, text: Str, field: Field) -> List<Text> {
  words = split_commas(text)
  if words.is_empty() or words.any(word => question.format.read(word) is none) {
    fail mistake(field, "\"{question.name}\" can only be {question.format.hint()}")
  }

  words
}

// The date can come from an answer about the vessel, or about the one of kind `about` that's being
// checked.
fn read_date(rules: Rules, about: Kind, text: Str, field: Field) -> DateRule {
  (start, shift) = cut_shift(text) else (copy text, Shift.days(0))
  base: DateBase = if read_day(start) is some(day) {
    :fixed(day)
  } else if rules.questions.get(start) is some(Question { format: :date, about: kind, .. })
      and (kind == :vessel or kind == about) {
    :answer(start, kind)
  } else {
    fail mistake(
      field,
      "\"{text}\" isn't a date that {about.one} has: write one such as \"arrival + 6 months\"",
    )
  }

  DateRule { base, shift, text }
}

// Splits "departure + 6 months" into "departure" and the shift.
fn cut_shift(text: Str) -> (Text, Shift)? {
  words = text.words().list()
  [sign, digits, unit] = words.last_items(3) else return none
  if sign is not ("+" | "-") { return none }
  size = try Distance.of(try digits.parse_digits(10))
  count = if sign == "-" { -size } else { size }
  shift: Shift = match unit.trim_suffix("s") {
    "day" => :days(count)
    "week" => :days(try Distance.of(7 * count))
    "month" => :months(count)
    "year" => :months(try Distance.of(12 * count))
    else => return none
  }

  (words[..words.size - 3].join(" "), shift)
}
