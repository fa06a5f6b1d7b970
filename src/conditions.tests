import ./office { crew, file, notice, office, office_text, with_breaks }
import ./read_rules { read_rules }
import ./review { review }

const voyage = "form: notice / vessel: Wren / arrival: 2027-02-01"

// Says whether a requirement with these conditions applies to each one of its kind, in order.
fn outcomes(kind: Str, conditions: Str, packet: Str) -> List<Truth> {
  paper = match kind {
    "vessel" => "notice"
    "person" => "book"
    else => "rabies certificate"
  }

  rules = office("requirement: r / for: {kind} / reason: R / send: {paper} / when: {conditions}")
  duties = review(rules, [file("a", packet)]).duties
  duties.filter(duty => duty.requirement.name == "r").map(duty => duty.applies)
}

test "one answer calls for a document, another waives it, and silence does neither" {
  pets = "form: pet list / vessel: Wren / animal: A / species: Dog / animal: B / species: fish"
  packet = "{pets} / animal: C / {each("species:", "species: dgo", "note: none")}"
  expect outcomes("animal", "species is dog, cat", packet) == [:yes, :no, :unknown]
  expect outcomes("animal", "species is not dog, cat", packet) == [:no, :yes, :unknown]
}

test "answers that disagree decide only what they'd all decide" {
  packet = "form: pet list / vessel: Wren / animal: A / species: dog / species: cat"
  expect outcomes("animal", "species is dog", packet) == [:unknown]
  expect outcomes("animal", "species is dog, cat", packet) == [:yes]
  expect outcomes("animal", "species is fish", packet) == [:no]
}

test "numbers are compared exactly" {
  (words, expected) =
    each(("under", Truth.no), ("at most", :yes), ("at least", :yes), ("over", :no))
  expect outcomes("vessel", "people aboard is {words} 1", notice) == [expected]
}

test "a child comes of age on their birthday" {
  people = "person: A / born: 2009-02-01 / person: B / born: 2009-02-02"
  packet = "{voyage} / form: crew list / vessel: Wren / {people}"
  expect outcomes("person", "born is after arrival - 18 years", packet) == [:no, :yes]
}

test "conditions about a port have to hold of one and the same port" {
  recent = "country is Brazil / and: left is on or after arrival - 30 days"
  vigo = "port: Vigo / country: Spain / left: 2027-01-20"
  natal = "port: Natal / country: Brazil"
  expect outcomes("vessel", recent, "{voyage} / {natal} / left: 2027-01-01 / {vigo}") == [:no]
  expect outcomes("vessel", recent, "{voyage} / {natal} / left: 2027-01-02 / {vigo}") == [:yes]
  expect outcomes("vessel", recent, "{voyage} / {natal} / {vigo}") == [:unknown]
  expect outcomes("person", recent, "{voyage} / {natal} / left: 2027-01-02 / {crew}") == [:yes]
}

test "saying nothing of ports isn't saying that there were none" {
  expect outcomes("vessel", "country is Brazil", voyage) == [:unknown]
  expect outcomes("vessel", "country is Brazil", "{voyage} / port: none") == [:no]
}

test "a definite answer can settle what a blank one leaves open" {
  packet = "{voyage} / pets: no"
  expect outcomes("vessel", "pets is yes / and: people aboard is over 5", packet) == [:no]
  expect outcomes("vessel", "pets is no / and: people aboard is over 5", packet) == [:unknown]
  expect outcomes("vessel", "people aboard is over 5 / or when: pets is no", packet) == [:yes]
  expect outcomes("vessel", "people aboard is over 5 / or when: pets is yes", packet) == [:unknown]
}

test "nothing is certainly owed by someone who may not be aboard" {
  expect outcomes(each("person", "animal"), "arrival is after 2020-01-01", voyage) == [:unknown]
}

// The questions that have choices. Each is written with three, so "yes or no" repeats one.
table Closed | choices: Str {
  species    | "dog, cat, fish"
  pets       | "yes, no, no"
  country    | "Spain, Brazil, Brazil"
}

type Pick = Int where 0 <= it <= 2

fn Closed.choice(self, pick: Pick) -> Text { @choices.split_text(", ").list()[pick] }

// One line of a condition.
data Written { question: Closed, is_negated: Bool, first: Pick, more: [Pick?; 2] }

type Way = List<Written> where 1 <= it.size <= 5
type Ways = List<Way> where 1 <= it.size <= 3

fn Written.words(self) -> List<Text> {
  ([@first] + @more.filter_map(pick => pick)).map(pick => @question.choice(pick))
}

fn Written.text(self) -> Text {
  "{@question.name} is {if @is_negated { "not " } else { "" }}{@words().join(", ")}"
}

// Tries every boat, and returns the answers of one that meets all the lines.
fn boat_meeting(lines: [Written]) -> List<Text>? {
  boats = List.filled_by(27, number => {
    Closed.all.map(question => question.choice(number / 3.pow(Int(question)) % 3))
  })

  boats.first_where(answers => {
    lines.all(line => line.words().has(answers[Int(line.question)]) != line.is_negated)
  })
}

test "a condition that's accepted applies to some boat, and one that can't is refused at its line" (
  ways: Ways,
) {
  var text = "{office_text}\nrequirement: r\nfor: animal\nreason: R\nsend: rabies certificate"
  var dead_end: Int? = none
  for index, way in ways {
    for at, line in way {
      label = if at > 0 { "and" } else if index > 0 { "or when" } else { "when" }
      text += "\n{label}: {line.text()}"
      if dead_end is none and boat_meeting(way[..at + 1]) is none { dead_end = text.lines().size }
    }
  }

  rules = read_rules(text) catch e {
    expect e.line == dead_end and e.message.contains("can never hold")
    return
  }

  for way in ways {
    some([species, pets, country]) = boat_meeting(way) else panic("it waives every boat's paper")
    packet = "{voyage} / pets: {pets} / port: P / country: {country}"
      + " / form: pet list / vessel: Wren / animal: Rex / species: {species}"
    expect review(rules, [file("a", packet)]).items
      .any(item => item.part == :missing and item.headline == "Rex: r")
  }
}

// How people write a number. Only the first is sure to be understood.
table Style | between_thousands: Str | point: Str {
  plain     | ""                     | "."
  english   | ","                    | "."
  spanish   | "."                    | ","
  french    | " "                    | ","
}

type Digits = Int where 0 <= it <= 999

data Sum { millions: Digits?, thousands: Digits, ones: Digits, fraction: Digits?, style: Style }

fn Sum.whole(self) -> Int { ((@millions else 0) * 1000 + @thousands) * 1000 + @ones }

fn Sum.in_thousandths(self) -> Int { @whole() * 1000 + (@fraction else 0) }

fn Sum.text(self) -> Text {
  whole = @whole().with_commas().replace(",", @style.between_thousands)
  fraction = @fraction else return whole
  "{whole}{@style.point}{fraction.zero_pad(3)}{if @style == :plain { "0" } else { "" }}"
}

test "however a sum and its limit are written, each is taken as it was meant, or else is raised" (
  sum: Sum,
  limit: Sum,
  is_over: Bool,
) {
  lines = """
    question: cash / about: vessel / answer: number / ask: How much?
    document: purse / names: vessel / asks: cash
    requirement: r / for: vessel / reason: R / send: letter
    when: cash is {if is_over { "over" } else { "at most" }} {limit.text()}
    """
  rules = read_rules("{office_text}\n{with_breaks(lines)}") catch _ {
    expect limit.style != :plain
    return
  }

  found = review(rules, [file("a", "form: purse / vessel: Wren / cash: {sum.text()}")])
  [.., duty] = found.duties.filter(each => each.requirement.name == "r") else panic("it has one")
  if found.items.any(item => item.headline == "Wren: How much?") {
    expect sum.style != :plain and duty.applies == :unknown
  } else {
    expect duty.applies == Truth.of((sum.in_thousandths() > limit.in_thousandths()) == is_over)
  }
}
