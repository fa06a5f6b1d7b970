import ./office { ann, crew, file, items_for, notice, office }
import ./review { review }

// Says whether each one of its kind has met the requirement, which is called r.
fn outcomes(extra_rules: Str, packet: Str) -> List<Truth> {
  duties = review(office(extra_rules), [file("a", packet)]).duties
  duties.filter(duty => duty.requirement.name == "r").map(duty => duty.is_met)
}

test "a date about a person is that person's own" {
  rule = "requirement: r / for: person / reason: R / send: vaccination, valid on born + 18 years"
  people = "{crew} / person: Bo / born: 1980-01-02 / person: Cy"
  paper = "form: vaccination / person: Ann / person: Bo / person: Cy / issued: 1990-01-01 / expires: 1998-01-01"
  expect outcomes(rule, "{notice} / {people} / {paper}") == [:yes, :no, :unknown]
}

const bitten = """
  question: bitten / about: animal / answer: date / ask: When was it last bitten?
  document: vet's report / names: animal / shared: yes / asks: bitten
  requirement: r / for: animal / reason: R / send: rabies certificate, issued after bitten + 1 week
  """

test "a date about an animal is that animal's own, and is asked of it" {
  pets = """
    form: pet list / vessel: Wren / animal: Rex / species: dog / animal: Tom / species: cat
    animal: Max / species: dog / form: vet's report
    animal: Rex / bitten: 2027-01-02 / animal: Tom / bitten: 2027-01-03
    form: rabies certificate / animal: Rex / issued: 2027-01-10
    form: rabies certificate / animal: Tom / issued: 2027-01-10
    form: rabies certificate / animal: Max / issued: 2027-01-10
    """
  items = items_for("{notice.replace("pets: no", "pets: yes")} / {crew} / {ann} / {pets}", bitten)
  expect items.map(item => (item.part, item.headline)) == [
    (:question, "Max: When was it last bitten?"),
    (:out_of_date, "Tom: r"),
    (:pending, "Max: r"),
  ]
}

test "a fixed date is shifted as any other is" {
  (date, last_day, day_before) = each(
    ("2027-01-01", "2027-01-01", "2026-12-31"),
    ("2027-01-01 + 6 months", "2027-07-01", "2027-06-30"),
    ("2027-01-01 - 2 weeks", "2026-12-18", "2026-12-17"),
    ("2028-02-29 + 1 year", "2029-02-28", "2029-02-27"),
  )
  rule = "requirement: r / for: person / reason: R / send: book, valid on {date}"
  packet = "{notice} / {crew} / form: book / person: Ann / issued: 2020-01-01 / expires:"
  expect outcomes(rule, "{packet} {last_day}") == [:yes]
  expect outcomes(rule, "{packet} {day_before}") == [:no]
}

test "a paper has to be valid for each day that a disputed date could be" {
  rule = "requirement: r / for: person / reason: R / send: book, valid on departure"
  other = each("2027-02-19", "2027-02-21")
  packet = "{notice} / departure: {other} / {crew} / form: book / person: Ann / issued: 2020-01-01"
  expect outcomes(rule, "{packet} / expires: {min("2027-02-20", other)}") == [:unknown]
  expect outcomes(rule, "{packet} / expires: {max("2027-02-20", other)}") == [:yes]
}

fn headlines(lines: Str, extra_rules: Str = "") -> List<Text> {
  items_for(lines, extra_rules)
    .filter(item => item.part != :inconsistent)
    .map(item => item.headline)
}

test "the unlisted make nobody else owe anything, but the listed can make them" {
  rule = "requirement: r / for: person / reason: R / send: book / when: species is dog"
  bo = ann.replace("Ann", "Bo")
  dog = "form: rabies certificate / animal: Rex / species: dog"
  expect headlines("{notice} / {crew} / {ann} / {bo} / {dog}", rule) == []
  expect headlines(
    "{notice} / {crew} / {ann} / {bo} / {dog} / form: pet list / vessel: Wren / animal: Rex / species: dog",
    rule,
  ) == ["Ann: r", "Bo (if aboard): r"]
}

test "the unlisted come last, in the order in which they appear" {
  rule = "requirement: r / for: animal / reason: R / send: rabies certificate, issued after arrival"
  unlisted = "form: rabies certificate / animal: Rex / issued: 2020-01-01 / form: book / person: Bo / expires: 2020-01-01"
  expect headlines("{unlisted} / {notice} / {crew} / {ann} / expires: never", rule)
    == ["Ann: identity", "Rex (if aboard): r", "Bo (if aboard): identity"]
}

test "someone unlisted isn't judged by the answers below a blank name, whatever they're called" {
  rule = "requirement: r / for: person / reason: R / send: letter / when: born is after 2000-01-01"
  books = "form: book / person: / born: 1980-01-01 / form: book / person: a:20"
  expect headlines("{notice} / {crew} / {ann} / {books}", rule).has("a:20 (if aboard): r")
}

test "a blank name, a skipper and a name on another vessel's form aren't checked as unlisted" {
  others = "form: book / person: ? / form: letter / vessel: Tern / person: Cy"
  expect headlines("{notice.replace("skipper: Ann", "skipper: Bo")} / {crew} / {ann} / {others}")
    == ["The book in a:20: Which person is meant?"]
}
