import ./office { crew, file, notice, office }
import ./review { review }

const voyage = "form: notice / vessel: Wren / arrival: 2027-02-01"

// Says whether a requirement with these conditions applies to each one of its kind, in order.
fn outcomes(kind: Str, conditions: Str, packet: Str) -> List<Truth> {
  paper = match kind {
    "vessel" => "notice"
    "person" => "book"
    else => "rabies certificate"
  }

  rules = office("requirement: r / for: {kind} / reason: R / send: {paper} / when: {conditions}")
  duties = review(rules, [file("a", packet)]).duties
  duties.filter(duty => duty.requirement.name == "r").map(duty => duty.applies)
}

test "one answer calls for a document, another waives it, and silence does neither" {
  pets = "form: pet list / vessel: Wren / animal: A / species: Dog / animal: B / species: fish"
  packet = "{pets} / animal: C / {each("species:", "species: dgo", "note: none")}"
  expect outcomes("animal", "species is dog, cat", packet) == [:yes, :no, :unknown]
  expect outcomes("animal", "species is not dog, cat", packet) == [:no, :yes, :unknown]
}

test "answers that disagree decide only what they'd all decide" {
  packet = "form: pet list / vessel: Wren / animal: A / species: dog / species: cat"
  expect outcomes("animal", "species is dog", packet) == [:unknown]
  expect outcomes("animal", "species is dog, cat", packet) == [:yes]
  expect outcomes("animal", "species is fish", packet) == [:no]
}

test "numbers are compared exactly" {
  (words, expected) =
    each(("under", Truth.no), ("at most", :yes), ("at least", :yes), ("over", :no))
  expect outcomes("vessel", "people aboard is {words} 1", notice) == [expected]
}

test "a child comes of age on their birthday" {
  people = "person: A / born: 2009-02-01 / person: B / born: 2009-02-02"
  packet = "{voyage} / form: crew list / vessel: Wren / {people}"
  expect outcomes("person", "born is after arrival - 18 years", packet) == [:no, :yes]
}

test "conditions about a port have to hold of one and the same port" {
  recent = "country is Brazil / and: left is on or after arrival - 30 days"
  vigo = "port: Vigo / country: Spain / left: 2027-01-20"
  natal = "port: Natal / country: Brazil"
  expect outcomes("vessel", recent, "{voyage} / {natal} / left: 2027-01-01 / {vigo}") == [:no]
  expect outcomes("vessel", recent, "{voyage} / {natal} / left: 2027-01-02 / {vigo}") == [:yes]
  expect outcomes("vessel", recent, "{voyage} / {natal} / {vigo}") == [:unknown]
  expect outcomes("person", recent, "{voyage} / {natal} / left: 2027-01-02 / {crew}") == [:yes]
}

test "saying nothing of ports isn't saying that there were none" {
  expect outcomes("vessel", "country is Brazil", voyage) == [:unknown]
  expect outcomes("vessel", "country is Brazil", "{voyage} / port: none") == [:no]
}

test "a definite answer can settle what a blank one leaves open" {
  packet = "{voyage} / pets: no"
  expect outcomes("vessel", "pets is yes / and: people aboard is over 5", packet) == [:no]
  expect outcomes("vessel", "pets is no / and: people aboard is over 5", packet) == [:unknown]
  expect outcomes("vessel", "people aboard is over 5 / or when: pets is no", packet) == [:yes]
  expect outcomes("vessel", "people aboard is over 5 / or when: pets is yes", packet) == [:unknown]
}

test "nothing is certainly owed by someone who may not be aboard" {
  expect outcomes(each("person", "animal"), "arrival is after 2020-01-01", voyage) == [:unknown]
}
