import ./office { office, read_typed, tally }

fn boat_of(lines: Str, extra_rules: Str = tally) -> Boat {
  rules = office(extra_rules)
  (forms, items) = read_typed(rules, lines)
  expect items == []
  assemble(rules, forms, forms)
}

fn is_given(lines: Str, kind: Kind) -> Bool {
  boat_of(lines).rolls.any(roll => roll.kind == kind and roll.is_given)
}

fn names(lines: Str, kind: Kind) -> List<Text> {
  boat_of(lines).subjects.filter(each => each.identity.kind == kind).map(each => each.name)
}

const notice = "form: notice / vessel: Wren"
const crew = "form: crew list / vessel: WREN"

test "the crew list says who's aboard, and can run to several pages" {
  expect names("{crew} / person: Ann / {crew} / person: Bo / form: book / person: Cy", :person)
    == ["Ann", "Bo"]
}

test "a list that isn't given isn't taken to be empty" {
  expect names(notice, :animal) == ["Any animal not yet listed"]
  expect names("{notice} / pets: yes / form: rabies certificate / animal: Rex", :animal)
    == ["Rex", "Any animal not yet listed"]
  expect names("{notice} / pets: no / pets: yes", :animal) == ["Any animal not yet listed"]
  expect names("{notice} / pets: no", :animal) == []
  expect names("{notice} / port: None", :port) == []
  expect names("{notice} / people aboard: 0 / {crew} / person: none", :person)
    == ["Any person not yet listed"]
}

test "a list may be unfinished" {
  rest = each("person: ?", "people aboard: 2")
  expect names("{crew} / person: Ann / {rest}", :person) == ["Ann", "Any person not yet listed"]
}

test "two calls at one port are kept apart" {
  expect names("{notice} / port: Vigo / port: Vigo", :port) == ["Vigo", "Vigo"]
}

test "the vessel is the first that's named, by the office's order of documents" {
  boat = boat_of("form: letter / vessel: Tern / form: notice / vessel: / {crew}")
  expect boat.vessel.name == "WREN"
}

test "a form for another vessel, or for none, gives no paper, crew or answer" {
  vessel = each("vessel: Tern", "vessel:", "note: none")
  boat = boat_of(
    "form: crew list / {vessel} / person: Ann / pets: no / form: letter / {vessel} / person: Ann / {notice}"
  )
  expect boat.vessel.name == "Wren" and boat.vessel.answers == []
  expect boat.papers.map(paper => paper.document) == ["notice"]
  expect boat.subjects[1..].all(subject => subject.is_stand_in)
}

test "a shared form is a paper of each one that it names, but not of those that it lists" {
  boat = boat_of("{crew} / person: Ann / form: vaccination / person: ANN / person: Bo / person:")
  expect boat.papers.map(paper => "{paper.document} {paper.holder.key}")
    == ["crew list wren", "vaccination ann", "vaccination bo"]
}

const permit = "document: permit / names: vessel, person, animal / lists: cargo"

test "an unshared form is the paper of one person and one animal, or else of nobody" {
  (lines, holders) = each(
    ("person: Ann / animal: Rex", "wren, ann, rex"),
    ("person: Ann / person: ANN / person: / animal: ? / animal: Rex", "wren, ann, rex"),
    ("person: Ann / cargo: Rum / cargo: Tea", "wren, ann"),
    ("person: Ann / animal: Rex / person: Bo", ""),
    ("person: Ann / animal: Rex / animal: Tom", ""),
  )
  boat = boat_of("form: permit / vessel: Wren / {lines}", permit)
  expect Set.of(boat.papers.map(paper => paper.holder.key)).keys().join(", ") == holders
}

test "a form that's nobody's paper still gives its list and its answers" {
  lines = "form: permit / vessel: Wren / pets: no / person: Ann / person: Bo / cargo: Rum"
  boat = boat_of(lines, permit)
  expect boat.papers == []
  expect boat.vessel.answers.map(answer => answer.question) == ["pets"]
  expect boat.subjects.any(subject => subject.name == "Rum")
}

test "a list is empty only if every head count says so" {
  one = each("pets: no", "animals: 0")
  other = each("pets: yes", "animals: 2")
  lines = each("{one} / {other}", "{other} / {one}")
  expect not is_given("{notice} / {lines}", :animal)
  expect is_given("{notice} / {one} / pets: no / animals: 0", :animal)
}

test "a head count says nothing of another kind's list" {
  expect not is_given("{notice} / pets: no", :port)
  expect not is_given("{notice} / people aboard: 0 / port: none", :animal)
}

test "each one's answers are gathered from every form, and a namesake's aren't" {
  pets = "form: pet list / vessel: Wren / animal: Ann / species: cat"
  passports = "form: passport / person: Bo / born: 1990-01-01 / person: ANN / born: 1980-01-02"
  boat = boat_of("{crew} / person: Ann / born: 1980-01-01 / person: Bo / {pets} / {passports}")
  expect boat.subjects
      .filter(each => not each.is_stand_in)
      .map(each => each.answers.map(answer => answer.typed).join(" "))
    == ["", "1980-01-01 1980-01-02", "1990-01-01", "cat"]
}
