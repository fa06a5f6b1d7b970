import ./office { ann, crew, items_for, notice, office, read_typed }

fn read(lines: Str) -> (List<Form>, List<Text>) {
  (forms, items) = read_typed(office(), lines)
  (forms, items.map(item => "{item.headline} | {item.reason}"))
}

fn dates_of(lines: Str) -> Dates { read("form: passport / {lines}").0[0].dates() }

test "an answer belongs to the latest name of its kind" {
  ([form], []) = read(
    "form: Crew List / person: Ann / born: 1970-01-02 / vessel: Wren / person: Bo / pets: no"
  ) else panic("expected one clean form")
  expect form.entries.map(entry => "{entry.name} {entry.answers.map(each => each.place).join(" ")}")
    == ["Wren a:6", "Ann a:3", "Bo "]
}

test "a file can hold several forms, and an unknown one spoils no other" {
  (forms, items) = read("form: passport / number: 1 / form: pasport / x: y / form: book / note: hi")
  expect forms.map(form => form.place) == ["a:1", "a:5"]
  expect items.size == 1 and items[0].starts_with(`a:3: form "pasport" | The office has no such`)
}

test "no line is passed over in silence" {
  expect read(each("", "Dear sir", "person: Ann / form: book")).1
    == [`a | It doesn't begin with a line such as "form: notice".`]
  expect read("form: book / hello").1 == [`a:2 | Each line has to be "label: answer".`]
  expect read("form: book / born: 2000-01-01").1
    == [`a:2: "born" | It has to come below its "person:" line.`]
  expect read("form: letter / vessel: Wren / vessel: WREN / vessel: Tern").1
    == [`a:4: "vessel" | A form is for one vessel, and this is for Wren.`]

  label = each("valid form", "animal", "species", "vessel")
  expect read("form: book / {label}: x").1[0].contains("The book has no such line.")
}

test "a form's own dates are read, and never guessed" {
  expect dates_of("issued: 1970-01-01 / valid from: 1970-01-02 / expires: 1970-01-03")
    == Dates { issued: :on(0), starts: :on(1), expires: :on(2) }
  expect dates_of("expires: Never") == Dates { expires: :lifelong }
  expect dates_of("expires: never / expires: never") == Dates { expires: :lifelong }
  expect dates_of("expires: never / expires: 2020-01-01") == Dates { expires: :disputed }
  expect dates_of("issued: 1970-01-03 / issued: 1970-01-02") == Dates { issued: :disputed(2) }
  expect dates_of(each("issued: never", "valid from:", "expires: 1/2/27"))
    == Dates { has_blank: true }
}

test "only the word none, and only on a list, says that there are none" {
  ([list, certificate], []) = read(
    "form: pet list / animal: NONE / animal: Nonesuch / animal: No / animal: / form: rabies certificate / animal: None"
  ) else panic("expected two clean forms")
  expect list.denials == [(:animal, "a:2")]
  expect list.entries[1..].map(entry => entry.name) == ["Nonesuch", "No", ""]
  expect certificate.denials == [] and certificate.entries[0].name == "None"
}

test "a form ignores only the labels that the office says it does" {
  expect read("form: passport / number: 1 / expiry: 2020-01-01").1.size == 1
  expect read("form: book / number: 1").1.size == 1
}

const manifest = """
  question: goods / about: cargo / answer: text / ask: What is it?
  document: manifest / names: vessel / lists: cargo / asks: goods
  """

fn read_manifest(lines: Str) -> (List<Form>, List<Item>) { read_typed(office(manifest), lines) }

// The lines that a manifest is generated from.
table Typed   | text: Str {
  lot         | "cargo: Rum"
  blank_lot   | "Cargo:"
  no_cargo    | "cargo: none"
  goods       | "goods: drink"
  blank_goods | "goods: ?"
  empty_goods | "goods:"
  no_goods    | "goods: N/a"
  arrival     | "arrival: 2027-02-01"
  expires     | "expires: soon"
  note        | "note: goods: drink"
  comment     | "# cargo: Rum"
  empty       | ""
  stray       | "born: 1980-01-01"
  garbled     | "cargo Rum"
  next_form   | "form: manifest"
}

// Says what became of each line that follows the first, by the rules in README.md.
fn model(lines: [Typed]) -> List<Text> {
  var fates = List<Text>(), form = 1, lot: Int? = none, is_denied = false
  for at, line in lines {
    number = at + 2
    fate = match line {
      :note | :comment | :empty => continue
      :next_form => {
        form = number
        lot = none
        is_denied = false
        continue
      }
      :lot | :blank_lot => {
        lot = number
        "is a lot of a:{form}"
      }
      :no_cargo => {
        is_denied = true
        "is a denial of a:{form}"
      }
      :goods | :blank_goods | :empty_goods | :no_goods => match (lot, is_denied) {
        (some(owner), _) => "is about a:{owner}"
        (none, false) => `is raised: It has to come below its "cargo:" line`
        (none, true) if line is :empty_goods | :no_goods => continue
        (none, true) => `is raised: It comes below "cargo: none"`
      }
      :arrival => "is about a:{form}"
      :expires => "is a date of a:{form}"
      :stray => "is raised: The manifest has no such line"
      :garbled => `is raised: Each line has to be "label: answer"`
    }

    fates.push("a:{number} {fate}")
  }

  fates
}

test "each line ends up where a plain model puts it" (lines: List<Typed>) {
  (forms, items) = read_manifest("form: manifest / {lines.map(line => line.text).join(" / ")}")
  var fates = List<Text>()
  for form in forms {
    lots = form.entries[1..]
    fates += lots.map(lot => "{lot.place} is a lot of {form.place}")
    fates += form.denials.map(denial => "{denial.1} is a denial of {form.place}")
    fates += form.date_lines.map(line => "{line.place} is a date of {form.place}")
    for entry in form.entries {
      fates += entry.answers.map(answer => "{answer.place} is about {entry.place}")
    }

    // Two lots with one name are still two.
    expect Set.of(lots.map(lot => lot.identity())).size == lots.size
  }

  fates += items.map(item => "{item.headline.cut_text(": ").0} is raised: {item.reason.cut('.').0}")
  expect fates.sorted() == model(lines).sorted()
}

test "below none, just the answers of that kind that say nothing are ignored" {
  (document, kind, label) = each(
    ("manifest", "cargo", "goods"),
    ("notice", "port", "left"),
    ("pet list", "animal", "species"),
  )
  start = "form: {document} / {kind}: None / vessel: Wren"
  expect read_manifest("{start} / {label}: {each("", "-", "n/a", "N/A", "none", "NONE")}")
    == read_manifest(start)

  (_, items) = read_manifest("{start} / {label}: {each("?", "unknown", "--", "–", "n.a.", "no")}")
  expect items.map(item => item.reason) == [
    "It comes below \"{kind}: none\". Put its own \"{kind}:\" line in place of that, or take it out.",
  ]
}

test "\"none\" excuses no answer of another kind, nor one about a person" {
  rules = office(manifest.replace("names: vessel", "names: vessel, animal"))
  (lines, kind) = each(
    ("manifest / cargo: none / species: n/a", "animal"),
    ("crew list / person: none / born: n/a", "person"),
  )
  (_, items) = read_typed(rules, "form: {lines}")
  expect items.map(item => item.reason) == ["It has to come below its \"{kind}:\" line."]
}

test "a note or a comment ends with its line, whatever ends that" {
  remark = each("note: joined at Vigo", "# joined at Vigo")
  ending = each("\r", "\u{2028}")
  items = items_for("{notice} / {crew} / {remark}{ending}person: Bo / {ann}")
  expect items.any(item => item.headline == "Bo: identity")
}

// All that Unicode says must end a line. A page break is usually typed at the start of one.
table Ending          | text: Str {
  lf                  | "\n"
  cr_lf               | "\r\n"
  cr                  | "\r"
  vertical_tab        | "\u{b}"
  form_feed           | "\u{c}"
  new_page            | "\r\n\u{c}"
  next_line           | "\u{85}"
  line_separator      | "\u{2028}"
  paragraph_separator | "\u{2029}"
}

test "the same lines are read, with the same numbers, however each one ends" (
  lines: List<(Ending, Typed)>,
) {
  // The space keeps the endings on either side of an empty line from making one CR LF.
  typed = lines.map(((ending, line)) => "{ending.text} {line.text}").join("")
  plain = lines.map(((_, line)) => "\n{line.text}").join("")
  expect read_manifest("form: manifest{typed}") == read_manifest("form: manifest{plain}")
}

test "files can be joined into one, though each begins with a byte order mark" {
  expect items_for("\u{feff}{notice} / \u{feff}{crew} / \u{feff}# From Ann / {ann}") == []
}

test "a name that was pasted with an invisible mark is the same name" {
  expect items_for("{notice} / {crew} / {ann.replace("Ann", "Ann\u{200b}")}") == []
}
