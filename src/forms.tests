import ./office { file, office }

fn read(lines: Str) -> (List<Form>, List<Text>) {
  var items = List<Item>()
  forms = read_forms(office(), file("a", lines), edit items)
  (forms, items.map(item => "{item.headline} | {item.reason}"))
}

fn dates_of(lines: Str) -> Dates { read("form: passport / {lines}").0[0].dates() }

test "an answer belongs to the latest name of its kind" {
  ([form], []) = read(
    "form: Crew List / person: Ann / born: 1970-01-02 / vessel: Wren / person: Bo / pets: no"
  ) else panic("expected one clean form")
  expect form.entries.map(entry => "{entry.name} {entry.answers.map(each => each.place).join(" ")}")
    == ["Wren a:6", "Ann a:3", "Bo "]
}

test "a file can hold several forms, and an unknown one spoils no other" {
  (forms, items) = read("form: passport / number: 1 / form: pasport / x: y / form: book / note: hi")
  expect forms.map(form => form.place) == ["a:1", "a:5"]
  expect items.size == 1 and items[0].starts_with(`a:3: form "pasport" | The office has no such`)
}

test "no line is passed over in silence" {
  expect read(each("", "Dear sir", "person: Ann / form: book")).1
    == [`a | It doesn't begin with a line such as "form: notice".`]
  expect read("form: book / hello").1 == [`a:2 | Each line has to be "label: answer".`]
  expect read("form: book / born: 2000-01-01").1
    == [`a:2: "born" | It has to come below its "person:" line.`]
  expect read("form: letter / vessel: Wren / vessel: WREN / vessel: Tern").1
    == [`a:4: "vessel" | A form is for one vessel, and this is for Wren.`]

  label = each("valid form", "animal", "species", "vessel")
  expect read("form: book / {label}: x").1[0].contains("The book has no such line.")
}

test "a form's own dates are read, and never guessed" {
  expect dates_of("issued: 1970-01-01 / valid from: 1970-01-02 / expires: 1970-01-03")
    == Dates { issued: 0, starts: 1, expires: :on(2) }
  expect dates_of("expires: Never") == Dates { expires: :lifelong }
  expect dates_of(
    each("issued: never", "valid from:", "expires: 1/2/27", "expires: never / expires: 2020-01-01")
  ) == Dates { is_unclear: true }
}
