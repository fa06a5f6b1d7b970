import ./office { ann, crew, items_for, notice, tally }

const packet = "{notice} / {crew} / {ann}"

// Returns the headline and details of each inconsistency.
fn found(lines: Str, extra_rules: Str = "") -> List<Text> {
  items = items_for(lines, extra_rules).filter(item => item.part == :inconsistent)
  items.map(item => ([item.headline] + item.details).join(" | "))
}

test "capitals and spacing aren't differences" {
  expect items_for("{notice} / {crew.replace("Wren", "WREN")} / {ann.replace("Ann", "  aNN")}")
    == []
}

test "a misspelled name is raised, and its paper counts for nobody" {
  items = items_for("{notice} / {crew} / {ann.replace("Ann", "Anne")}")
  expect items.map(item => (item.part, item.headline)) == [
    (:inconsistent, "The passport in a:16 names Anne, who isn't on the crew list"),
    (:missing, "Ann: identity"),
  ]
}

test "a form for another vessel is raised" {
  expect found("{packet} / form: letter / vessel: Tern / person: Bo")
    == ["The letter in a:20 is for Tern, and not Wren | Correct the name, or withdraw the form."]
}

test "a certificate gives away a pet that wasn't declared" {
  expect found("{packet} / form: rabies certificate / animal: Rex")[0]
    .starts_with("The rabies certificate in a:20 names Rex, who isn't on the pet list")
}

test "the skipper has to be on the crew list" {
  expect found(packet.replace("skipper: Ann", "skipper: Bo")) == [
    `Wren: "skipper" is Bo, but the crew list has no such person | Correct it in a:7, or on the crew list.`,
  ]
}

test "two people with one name can't share a passport" {
  expect found("{packet.replace("aboard: 1", "aboard: 2")} / {crew}")[0]
    .starts_with("Ann is listed 2 times | It's in a:13. | It's in a:21.")
}

const with_bo =
  "{packet.replace("aboard: 1", "aboard: 2")} / form: crew list / vessel: Wren / person: Bo"

test "a form for several is raised even if it isn't needed, with each name at its first line" {
  book = "form: book / person: Bo / person: / person: BO / person: Ann / person: bo / person: ANN"
  expect found("{with_bo} / {book}") == [
    "The book in a:22 names more than one person | a:23 names Bo. | a:26 names Ann. | Send a separate form for each.",
  ]
}

test "a form for several still has its answers compared, and its other faults raised" {
  book = "form: book / person: Ann / born: 1980-01-02 / person: Cy / expires:"
  expect items_for("{packet} / {book}").map(item => item.headline) == [
    "The book in a:22 names Cy, who isn't on the crew list",
    "The book in a:19 names more than one person",
    `Ann: the answers for "born" differ`,
    "The book in a:19: When does it expire?",
    "Cy (if aboard): identity",
  ]
}

test "a form for several is raised once for people and once for animals, even if for another vessel" {
  permit = "document: permit / names: animal, person, vessel, person"
  lines = "form: permit / vessel: Tern / animal: Rex / person: Ann / animal: Tom / person: Bo"
  expect found("{packet} / {lines}", permit) == [
    "The permit in a:20 is for Tern, and not Wren | Correct the name, or withdraw the form.",
    "The permit in a:19 names more than one person | a:22 names Ann. | a:24 names Bo. | Send a separate form for each.",
    "The permit in a:19 names more than one animal | a:21 names Rex. | a:23 names Tom. | Send a separate form for each.",
  ]
}

test "answers that differ are quoted side by side" {
  expect found("{packet} / born: 1980-01-02")
    == [`Ann: the answers for "born" differ | a:14 says 1980-01-01. | a:19 says 1980-01-02.`]
}

test "answers that differ about the vessel, an animal or a port are quoted side by side" {
  with_pet = "{packet.replace("pets: no", "pets: yes")} / form: pet list / vessel: Wren / animal: Rex / species: dog"
  expect found("{with_pet} / form: rabies certificate / animal: REX / species: Dog") == []
  expect found("{with_pet} / form: rabies certificate / animal: Rex / species: cat")
    == [`Rex: the answers for "species" differ | a:22 says dog. | a:25 says cat.`]
  expect found("{packet} / form: letter / vessel: Wren / person: Ann / departure: 2027-02-19")
    == [`Wren: the answers for "departure" differ | a:4 says 2027-02-20. | a:22 says 2027-02-19.`]
  expect found("{notice} / country: Brazil / {crew} / {ann}")
    == [`Vigo: the answers for "country" differ | a:9 says Spain. | a:11 says Brazil.`]
}

test "an expired paper is raised even while the day of arrival is in dispute" {
  items = items_for("{notice} / {crew} / arrival: 2027-02-02 / {ann.replace("08-20", "03-01")}")
  expect items.map(item => item.part) == [:inconsistent, :out_of_date]
}

test "a form's own dates have to make sense" {
  expect found("{packet} / expires: never") == [
    `The passport in a:15 gives different dates for "expires" | a:18 says 2027-08-20. | a:19 says never.`,
  ]
  expect found("{packet} / valid from: 2027-08-21")[0]
    .starts_with("The passport in a:15 expires before it begins")
  expect found("{packet} / valid from: 2027-08-20") == []
  expect found(
    "{packet.replace("issued: 2027-02-01", "issued: 2027-08-21")} / valid from: 2027-02-01"
  )[0].starts_with("The passport in a:15 expires before it begins")
}

test "a boat can't leave before it arrives" {
  expect found(packet.replace("2027-02-20", "2027-01-31")) == [
    `Wren: "departure" can't be right | a:4 says 2027-01-31. | By your forms, arrival is 2027-02-01.`,
  ]
  expect found(packet.replace("2027-02-20", "2027-02-01")) == []
}

test "each \"must be\" is checked, for each one that its question is about" {
  weight = """
    question: weight / about: person / answer: number / ask: How heavy?
    must be: over 0 / must be: at most 300
    document: medical / names: person / asks: weight
    """
  lines = "{packet} / form: medical / person: Ann / weight:"
  expect found("{lines} {each("0.0001", "300")}", weight) == []
  wrong = each("0", "300.0001")
  expect found("{lines} {wrong}", weight)
    == [`Ann: "weight" can't be right | a:21 says ` + "{wrong}."]
}

test "a head count has to match its list" {
  count = each("0", "2", "1.5")
  expect found(packet.replace("aboard: 1", "aboard: {count}")) == [
    "The count of people doesn't match the crew list | a:5 says people aboard: {count}. | The crew list has 1: Ann.",
  ]
}

test "a yes, a no or a none has to match its list" {
  start = "The count of animals doesn't match the pet list"
  pets = "form: pet list / vessel: Wren / animal"
  with_pets = packet.replace("pets: no", "pets: yes")
  expect found("{packet} / {pets}: Rex")
    == ["{start} | a:6 says pets: no. | The pet list has 1: Rex."]
  expect found("{with_pets} / {pets}: none")
    == ["{start} | a:6 says pets: yes. | The pet list has none."]
  expect found("{with_pets} / {pets}: none / animal: Rex")
    == ["{start} | a:21 says animal: none. | The pet list has 1: Rex."]
  expect found("{with_pets} / {pets}: Rex / animal: Tom") == []
}

test "head counts have to agree with each other, before there's any list" {
  (pets, animals) = each(("no", "2"), ("yes", "0"))
  lines = "{packet.replace("pets: no", "pets: {pets}")} / form: tally / vessel: Wren / animals:"
  expect found("{lines} {animals}", tally)
    == ["The counts of animals differ | a:6 says pets: {pets}. | a:21 says animals: {animals}."]
  expect found("{lines} {if pets == "yes" { 2 } else { 0 }}", tally) == []
}

test "one head count that's given two ways is raised once" {
  expect found("{notice} / pets: yes / {crew} / {ann}")
    == [`Wren: the answers for "pets" differ | a:6 says no. | a:11 says yes.`]
}

test "answers are compared in the first reply, even about someone who isn't listed yet" {
  bo = "form: passport / person: Bo / born: 1990-01-01 / form: book / person: BO / born: 1991-01-01"
  expect found("{packet} / {bo}")
    .has(`Bo: the answers for "born" differ | a:21 says 1990-01-01. | a:24 says 1991-01-01.`)
}

test "the answers below a blank name are compared in the first reply" {
  expect found("{notice} / port: / country: Spain / country: Brazil / {crew} / {ann}")
    == [`The port in a:11: the answers for "country" differ | a:12 says Spain. | a:13 says Brazil.`]
}

const medical = """
  question: weight / about: person / answer: number / ask: How heavy? / must be: over 0
  question: guardian / about: person / answer: person / ask: Who looks after them?
  document: medical / names: person / asks: weight, guardian
  """

table Said   | text: Str {
  light      | "weight: 60"
  heavy      | "weight: 90"
  weightless | "weight: 0"
  blank      | "weight:"
  old        | "born: 1950-01-01"
  young      | "born: 2020-01-01"
  with_ann   | "guardian: Ann"
  with_zed   | "guardian: Zed"
}

data Medical { is_for_bo: Bool, lines: List<Said> }

// Leaves out the items about the names and the lists themselves, and the name in each headline.
fn faults_in_answers(lines: Str) -> List<Text> {
  items_for(lines, medical)
    .filter(item => item.part == :inconsistent and item.topic is not some(:name(_, _) | :list(_)))
    .map(item => "{item.reason} {item.details.join(" ")}")
    .sorted()
}

test "listing someone brings up no fault in their answers that wasn't already raised" (
  sent: List<Medical>,
) {
  forms = sent.map(form => {
    lines = form.lines.map(line => line.text).join(" / ")
    "form: medical / person: {if form.is_for_bo { "Bo" } else { "Cy" }} / {lines}"
  })

  start = "{packet} / {forms.join(" / ")}"
  expect faults_in_answers(start)
    == faults_in_answers("{start} / form: crew list / vessel: Wren / person: Bo / person: Cy")
}

test "filling in a name brings up no new fault in the answers below it" (
  bo: List<Said>,
  cy: List<Said>,
) {
  first = bo.map(line => line.text).join(" / ")
  second = cy.map(line => line.text).join(" / ")
  named = "{packet} / form: crew list / vessel: Wren / person: Bo / {first} / person: Cy / {second}"
  expect faults_in_answers(named.replace("Bo", "").replace("Cy", "")) == faults_in_answers(named)
}
