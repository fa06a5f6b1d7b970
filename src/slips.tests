import ./office { ann, crew, items_for, notice, office, read_typed }

// Returns the name that's meant and then each line with the slip, with their places.
fn slips_in(lines: Str) -> List<Text> {
  rules = office()
  (forms, _) = read_typed(rules, lines)
  find_slips(rules, forms).map(slip => {
    ([slip.meant] + slip.lines).map(line => "{line.place} {line.name}").join(" | ")
  })
}

// It takes lines 1 to 4.
const crew_list = "form: crew list / vessel: Wren / person: Ann Lee / person: Jan Berg"

test "each spelling is one slip, whatever its capitals" {
  books =
    "form: book / person: Lee, Ann / form: book / person: Ann / form: book / person: LEE,  ann"
  expect slips_in("{crew_list} / {books} / form: book / person: ANN LEE")
    == ["a:3 Ann Lee | a:6 Lee, Ann | a:10 LEE, ann", "a:3 Ann Lee | a:8 Ann"]
}

test "slips come in the order of their lines, even where the vessel's isn't a form's first" {
  expect slips_in("form: letter / person: Berg / vessel: S/Y Wren / {crew_list}")
    == ["a:7 Jan Berg | a:2 Berg", "a:5 Wren | a:3 S/Y Wren"]
}

test "a name that's near two isn't a slip, but one that's near a name listed twice is" {
  expect slips_in("{crew_list} / person: Jon Berg / form: book / person: Berg") == []
  expect slips_in("{crew_list} / person: Ján Berg / form: book / person: Berg, Jan") == []
  expect slips_in("{crew_list} / person: JAN BERG / form: book / person: Berg")
    == ["a:4 Jan Berg | a:7 Berg"]
}

test "a name that's on its list is no slip, however near another it is" {
  expect slips_in("{crew_list} / person: Jon Berg / form: book / person: Jon Berg") == []
}

test "a name is near only those of its own kind, on a list that was given" {
  certificate = "form: rabies certificate / animal"
  expect slips_in("{crew_list} / {certificate}: Lee / form: book / person: S/Y Wren") == []
  expect slips_in("{crew_list} / {certificate}: Biscuit / {certificate}: Bisciut") == []
  expect slips_in("form: pet list / vessel: Wren / animal: Biscuit / {certificate}: Bisciut")
    == ["a:3 Biscuit | a:5 Bisciut"]
}

test "a list with a slip in the vessel's name is used" {
  page = crew_list.replace("Wren", "Wren II")
  expect slips_in("{page} / form: notice / vessel: Wren / form: book / person: Lee")
    == ["a:6 Wren | a:2 Wren II", "a:3 Ann Lee | a:8 Lee"]
}

test "a form for another vessel, or for none, gives no slip and no list" {
  vessel = each("vessel: Tern", "vessel:", "note: none")
  expect slips_in("{crew_list} / form: letter / {vessel} / person: Lee") == []
  page = "form: crew list / {vessel} / person: Bo Dahl"
  expect slips_in("{crew_list} / {page} / form: book / person: Dahl") == []
}

test "ports, blanks and answers that are names are never slips" {
  ports = "port: Las Palmas / port: Palmas"
  expect slips_in("{crew_list} / person: / form: notice / vessel: Wren / skipper: Lee / {ports}")
    == []
  expect slips_in("{crew_list} / person: Known / form: book / person: not known") == []
}

test "a form's vessel is the first that it names, and each line that repeats a slip has it" {
  expect slips_in("{crew_list} / form: letter / vessel: Wren / vessel: Wren II") == []
  expect slips_in("{crew_list} / form: letter / vessel: / vessel: Wren II / vessel: WREN II")
    == ["a:2 Wren | a:7 Wren II | a:8 WREN II"]
}

const permit = """
  document: permit / names: vessel, person, animal
  requirement: ship / for: vessel / reason: R / send: permit
  requirement: hand / for: person / reason: R / send: permit
  requirement: pet / for: animal / reason: R / send: permit
  """

// It lacks only a permit, which would begin at line 22.
const with_rex = "{notice.replace("pets: no", "pets: yes")} / {crew} / {ann} / form: pet list / vessel: Wren / animal: Rex"

test "a slip holds up only those who wouldn't have the paper as it was typed" {
  (names, expected) = each(
    ("vessel: Wren / person: Ann / animal: Rex", ""),
    ("vessel: Wren / person: Ann Lee / animal: Rex", "Ann: hand"),
    ("vessel: Wren / person: Ann / animal: Rex II", "Rex: pet"),
    ("vessel: Wren II / person: Ann / animal: Rex", "Wren: ship, Ann: hand, Rex: pet"),
    (
      "vessel: Wren / person: Ann / person: Ann Lee / animal: Rex",
      "Wren: ship, Ann: hand, Rex: pet",
    ),
  )
  items = items_for("{with_rex} / form: permit / {names} / species: dog", permit)
  waiting = items.filter(item => item.part == :pending)
  expect waiting.map(item => item.headline).join(", ") == expected
  expect waiting.all(item => {
    item.details == ["Send: permit", "  The one in a:22 can't count until the names agree."]
  })
}

test "a shared form that also has the listed spelling counts" {
  jab = "requirement: jab / for: person / reason: R / send: vaccination"
  lines = "{notice} / {crew} / {ann} / form: vaccination / person: Ann Lee / person: Ann"
  expect items_for(lines, jab).map(item => item.headline)
    == [`"Ann" and "Ann Lee" may be the same person`]
}

test "of two good papers, the one without a slip is the one that's received" {
  letter = "form: letter / person: Ann / vessel: Wren"
  expect items_for("{notice} / {crew} / {letter} II / {letter}")[1].details.last()
    == " and: letter - already received, in a:18"
}

test "a paper that wouldn't count anyway is given its own fault, and is asked for its dates" {
  items = items_for("{notice} / {crew} / form: passport / person: Ann Lee / issued: 2020-01-01")
  expect items.map(item => item.headline)[1..]
    == ["The passport in a:15: When does it expire?", "Ann: identity"]
  expect items[2].details[1] == "  The one in a:15 can't be checked until the dates are settled."
}

test "a second vessel on a form is judged beside the corrected first" {
  start = "{notice} / {crew} / {ann} / form: letter / person: Ann / vessel: Wren II / vessel:"
  expect items_for("{start} {each("Wren", "WREN II")}").map(item => item.part) == [:inconsistent]
  expect items_for("{start} Tern").filter(item => item.part == :unreadable).map(item => item.reason)
    == ["A form is for one vessel, and this is for Wren."]
}

// Each pair of a name as it's typed and as it should be. Berg is near two, and Tern isn't this
// vessel.
table Person | typed: Str   | meant: Str {
  ann        | "Ann Lee"    | "Ann Lee"
  reversed   | "LEE, Ann"   | "Ann Lee"
  swapped    | "Ann Ele"    | "Ann Lee"
  jan        | "Jan Berg"   | "Jan Berg"
  longer     | "Jan P Berg" | "Jan Berg"
  either     | "Berg"       | "Berg"
  blank      | ""           | ""
}

table Vessel | typed: Str | meant: Str {
  wren       | "Wren"     | "Wren"
  prefixed   | "S/Y Wren" | "Wren"
  tern       | "Tern"     | "Tern"
}

table Sort    | text: Str {
  passport    | "passport"
  book        | "book"
  letter      | "letter"
  vaccination | "vaccination"
}

table Said | text: Str {
  adult    | "born: 1980-01-01"
  child    | "born: 2020-01-01"
  unborn   | "born:"
  good     | "issued: 2020-01-01 / expires: never"
  expired  | "issued: 2020-01-01 / expires: 2021-01-01"
  garbled  | "hello"
}

data Sent { sort: Sort, vessel: Vessel, person: Person, second: Person?, lines: [Said?; 2] }

fn Sent.text(self, is_corrected: Bool) -> Text {
  is_foreign = @sort == :letter and @vessel == :tern
  people = [some(@person), @second].filter_map(each => each).map(person => {
    "person: {if is_corrected and not is_foreign { person.meant } else { person.typed }}"
  })

  vessel = if is_corrected { @vessel.meant } else { @vessel.typed }
  vessel_line = if @sort == :letter { "vessel: {vessel}" } else { "" }
  said = @lines.filter_map(line => line).map(line => line.text)
  "form: {@sort.text} / {people.join(" / ")} / {vessel_line} / {said.join(" / ")}"
}

// Of two good papers, the one that's called received can change, as a test above shows.
fn without_receipts(item: Item) -> Item {
  Item { ..item, details: item.details.map(line => copy line.cut_text("received, in").0) }
}

fn is_held_up(item: Item) -> Bool { item.details.any(line => line.ends_with("the names agree.")) }

test "correcting the slips brings up nothing new, and takes away only what they held up" (
  sent: List<Sent>,
  is_list_slipped: Bool,
) {
  jab = "requirement: jab / for: person / reason: R / send: vaccination / when: born is after 2010-01-01"
  list = "form: crew list / vessel: Wren / person: Ann Lee / person: Jan Berg / person: Jon Berg"
  typed_list = if is_list_slipped { list.replace("Wren", "Wrén") } else { copy list }
  typed = "{notice} / {typed_list} / {sent.map(form => form.text(false)).join(" / ")}"
  corrected = "{notice} / {list} / {sent.map(form => form.text(true)).join(" / ")}"
  first = items_for(typed, jab).map(item => without_receipts(item))
  next = items_for(corrected, jab).map(item => without_receipts(item))

  slips = first.count(item => item.headline.contains("may be the same"))
  expect (slips > 0) == (typed != corrected)
  faults = first.filter(item => item.part == :inconsistent)
  expect faults[slips..] == next.filter(item => item.part == :inconsistent)
  for item in next {
    expect first.has(item) or first.any(earlier => {
      (earlier.part, earlier.headline) == (item.part, item.headline)
        and (is_held_up(earlier) or earlier.part == :question)
    })
  }

  // A requirement that's held up asks for the dates of its other papers too.
  for item in first.filter(item => item.part != :inconsistent) {
    expect next.has(item)
      or is_held_up(item)
      or (item.part == :question and first.any(each => is_held_up(each)))
  }
}
