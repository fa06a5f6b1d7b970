import ./forms { read_forms }
import ./office { file, office }
import ./reply { Item }

fn boat_of(lines: Str) -> Boat {
  var items = List<Item>()
  forms = read_forms(office(), file("a", lines), edit items)
  expect items == []
  assemble(office(), forms)
}

fn names(lines: Str, kind: Kind) -> List<Text> {
  boat_of(lines).subjects.filter(each => each.identity.kind == kind).map(each => each.name)
}

const notice = "form: notice / vessel: Wren"
const crew = "form: crew list / vessel: WREN"

test "the crew list says who's aboard, and can run to several pages" {
  expect names("{crew} / person: Ann / {crew} / person: Bo / form: book / person: Cy", :person)
    == ["Ann", "Bo"]
}

test "a list that isn't given isn't taken to be empty" {
  expect names(notice, :animal) == ["Any animal not yet listed"]
  expect names("{notice} / pets: yes / form: rabies certificate / animal: Rex", :animal)
    == ["Rex", "Any animal not yet listed"]
  expect names("{notice} / pets: no / pets: yes", :animal) == ["Any animal not yet listed"]
  expect names("{notice} / pets: no", :animal) == []
  expect names("{notice} / port: None", :port) == []
  expect names("{notice} / people aboard: 0 / {crew} / person: none", :person)
    == ["Any person not yet listed"]
}

test "a list may be unfinished" {
  rest = each("person: ?", "people aboard: 2")
  expect names("{crew} / person: Ann / {rest}", :person) == ["Ann", "Any person not yet listed"]
}

test "two calls at one port are kept apart" {
  expect names("{notice} / port: Vigo / port: Vigo", :port) == ["Vigo", "Vigo"]
}

test "a form for another vessel, or for none, gives no paper, crew or answer" {
  vessel = each("vessel: Tern", "vessel:", "note: none")
  boat = boat_of(
    "form: crew list / {vessel} / person: Ann / pets: no / form: letter / {vessel} / person: Ann / {notice}"
  )
  expect boat.vessel.name == "Wren" and boat.vessel.answers == []
  expect boat.papers.map(paper => paper.document) == ["notice"]
  expect boat.subjects[1..].all(subject => subject.is_stand_in)
}

test "a form is a paper of each one that it names, but not of those that it lists" {
  boat = boat_of("{crew} / person: Ann / form: vaccination / person: ANN / person: Bo / person:")
  expect boat.papers.map(paper => "{paper.document} {paper.holder.key}")
    == ["crew list wren", "vaccination ann", "vaccination bo"]
}
