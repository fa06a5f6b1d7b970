// The proofs begin at the requirements as they were read, so a phrase that's dropped or misread
// here would get past them all. These tests write requirements out, and expect to read the same
// ones.
import ./office { office, office_text, with_breaks }
import ./papers { Term }
import ./read_rules { read_rules }
import ./rules { Requirement }
import ./values { Amount }

table Unit | days: Int | months: Int {
  day      | 1         | 0
  week     | 7         | 0
  month    | 0         | 1
  year     | 0         | 12
}

type Start = arrival | departure | fixed

// It has no shift if the count is 0.
data Date { start: Start, count: i8, unit: Unit }

fn Date.text(self) -> Text {
  start = if @start == :fixed { "1970-01-11" } else { @start.name }
  if @count == 0 { return start }
  "{start} {if @count < 0 { "-" } else { "+" }} {Int(@count).abs().with_noun(@unit.name, "{@unit.name}s")}"
}

fn Date.rule(self) -> DateRule {
  base: DateBase = if @start == :fixed { :fixed(10) } else { :answer(@start.name, :vessel) }
  months = Int(@count) * @unit.months
  shift: Shift = if months == 0 { :days(Int(@count) * @unit.days) } else { :months(months) }
  DateRule { base, shift, text: @text() }
}

// The words are README.md's, and don't come from the table that the reader uses.
table Comparison | order: Order | of_numbers: Str | of_dates: Str {
  below          | :less        | "under"         | "before"
  up_to          | :at_most     | "at most"       | "on or before"
  from           | :at_least    | "at least"      | "on or after"
  above          | :more        | "over"          | "after"
}

type Phrase = on(Date) | span(Date, Date) | issued(Comparison, Date)

fn Phrase.text(self) -> Text {
  match self {
    :on(date) => ", valid on {date.text()}"
    :span(from, to) => ", valid from {from.text()} to {to.text()}"
    :issued(how, date) => ", issued {how.of_dates} {date.text()}"
  }
}

fn Phrase.terms(self) -> List<(Term, DateRule)> {
  match self {
    :on(date) => [(:valid, date.rule())]
    :span(from, to) => [(:valid_from, from.rule()), (:valid, to.rule())]
    :issued(how, date) => [(:issued(how.order), date.rule())]
  }
}

type Sort = passport | book | letter

data Wanted { sort: Sort, phrases: List<Phrase> }

fn Wanted.text(self) -> Text {
  "{@sort.name}{@phrases.map(phrase => phrase.text()).join("")}"
}

fn Wanted.terms(self) -> List<(Term, DateRule)> {
  var terms = @phrases.flat_map(phrase => phrase.terms())
  if @phrases.all(phrase => phrase is :issued(_, _)) {
    terms.push((:not_lapsed, Date { start: :arrival, count: 0, unit: :day }.rule()))
  }

  terms
}

type When = born(Comparison, Date) | aboard(Comparison, u8) | furry | not_spain | not_ann

// Returns its text, whom it's about, its question and its check.
fn When.parts(self) -> (Text, Kind, Text, Check) {
  match self {
    :born(how, date) =>
      ("born is {how.of_dates} {date.text()}", :person, "born", :date(how.order, date.rule()))
    :aboard(how, count) => (
      "people aboard is {how.of_numbers} {count}",
      :vessel,
      "people aboard",
      :amount(how.order, Amount(1) * count),
    )
    :furry => ("species is Dog, cat", :animal, "species", :among(["dog", "cat"]))
    :not_spain => ("country is not Spain", :port, "country", :outside(["spain"]))
    :not_ann => ("skipper is not ANN", :vessel, "skipper", :outside(["ann"]))
  }
}

fn typed(label: Str, groups: [List<Text>]) -> Text {
  if groups.is_empty() { return "" }
  "{label}: {groups.map(group => group.join(" / and: ")).join(" / or {label}: ")}"
}

fn read_last(lines: Str) -> Requirement {
  office("requirement: r / for: person / reason: R / {lines}").requirements.last()
    else panic("it has some")
}

type Alternative = List<Wanted> where it.size > 0
type Alternatives = List<Alternative> where it.size > 0
type Trigger = List<When> where it.size > 0

test "every alternative, document and date is read as it was written" (alternatives: Alternatives) {
  found = read_last(typed("send", alternatives.map(group => group.map(each => each.text()))))
  expect found.alternatives.map(
    needs => needs.map(need => (need.document, need.terms.map(each => (each.term, each.date))))
  ) == alternatives.map(group => group.map(each => (copy each.sort.name, each.terms())))
}

test "every condition is read as it was written" (triggers: List<Trigger>) {
  lines = typed("when", triggers.map(group => group.map(each => each.parts().0)))
  found = read_last("{lines} / send: book").triggers
  if triggers.is_empty() {
    expect found == [[]]
    return
  }

  expect found.size == triggers.size
  for at, trigger in triggers {
    expected = trigger.map(each => each.parts()).group_by(parts => parts.1)
    expect found[at] == expected.map((about, same) => Clause {
      about,
      conditions: same.map(((text, _, question, check)) => Condition { question, check, text }),
    })
  }
}

test "words such as is and not may be part of a question or a choice" {
  questions = """
    question: fuel / about: vessel / answer: one of petrol, not known / ask: Which?
    question: fuel is stowed / about: vessel / answer: yes or no / ask: Is it?
    document: survey / names: vessel / asks: fuel, fuel is stowed
    """
  (text, question, check) = each(
    ("fuel is stowed is no", "fuel is stowed", Check.among(["no"])),
    ("fuel is not known", "fuel", :among(["not known"])),
    ("fuel is not petrol", "fuel", :outside(["petrol"])),
  )
  expect read_last("when: {text} / send: book / {questions}").triggers[0][0].conditions
    == [Condition { question, check, text }]
}

test "\"or\" may be part of a choice in a condition, since a choice can be checked" {
  questions = """
    question: rig / about: vessel / answer: one of sloop, ketch or yawl / ask: Which?
    document: survey / names: vessel / asks: rig
    """
  found = read_last("when: rig is not ketch or yawl / send: book / {questions}")
  expect found.triggers[0][0].conditions[0].check == :outside(["ketch or yawl"])
}

// Each of these is one answer.
table Country | text: Str {
  british     | "British"
  ecuador     | "Ecuador"
  norway      | "Norway"
  oran        | "Oran"
  trinidad    | "Trinidad and Tobago"
  cote_d_or   | "Côte d'Or"
  or_yehuda   | "Or-Yehuda"
}

// What an office may type before, between or after the answers.
table Joint | text: Str    | is_comma_alone: Bool {
  comma     | ","          | true
  spaced    | " , "        | true
  bare_or   | " or "       | false
  bare_nor  | " nor "      | false
  comma_or  | ", or "      | false
  or_comma  | " or,"       | false
  tight     | ",nor,"      | false
  shouted   | " OR "       | false
  unbroken  | "\u{a0}or\t" | false
}

const flag = """
  question: flag / about: vessel / answer: text / ask: Which flag?
  document: survey / names: vessel / asks: flag
  requirement: r / for: vessel / reason: R / send: survey
  """

test "a list of free answers is read as the office meant it, or else is refused at its line" (
  first: Country,
  rest: List<(Joint, Country)>,
  ends: (Joint?, Joint?),
  is_name: Bool,
) {
  more = rest.first_items(3)
  middle = more.map(((joint, country)) => "{joint.text}{country.text}").join("")
  list = "{ends.0?.text else ""}{first.text}{middle}{ends.1?.text else ""}"
  question = if is_name { "skipper" } else { "flag" }
  text = with_breaks("{office_text} / {flag} / when: {question} is not {list}")

  joints = more.map(each => each.0) + [ends.0, ends.1].filter_map(end => end)
  is_clear = joints.all(joint => joint.is_comma_alone)
  rules = read_rules(text) catch e {
    expect not is_clear and e.line == text.lines().size and e.message.contains("a comma alone")
    return
  }

  meant = [first] + more.map(each => each.1)
  [.., requirement] = rules.requirements else panic("it has some")
  expect requirement.triggers[0][0].conditions[0].check
    == :outside(meant.map(country => key_of(country.text)))
  expect is_clear
}
