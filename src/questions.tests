import ./office { ann, crew, items_for, notice }

const jab =
  "requirement: jab / for: person / reason: R / send: vaccination / when: country is Brazil"

fn questions_in(packet: Str, extra_rules: Str = "") -> List<Item> {
  items_for(packet, extra_rules).filter(item => item.part == :question)
}

fn asked(packet: Str, extra_rules: Str = "") -> List<Text> {
  questions_in(packet, extra_rules).map(item => item.headline)
}

test "a blank is asked once, with what hangs on it" {
  (line, remark) = each(
    ("country:", "It's blank in a:9."),
    ("country: Brasil", `"Brasil", in a:9, isn't such an answer.`),
    ("country: 15.000", `"15.000", in a:9, isn't such an answer.`),
    ("note: none", "The notice in a:1 leaves it out."),
  )
  expect questions_in("{notice.replace("country: Spain", line)} / {crew} / {ann}", jab) == [
    Item {
      part: :question,
      topic: :answer(Identity { kind: :port, key: "a:8" }, "country"),
      headline: "Vigo: Where is it?",
      reason: `It decides whether "jab" applies.`,
      details: [`On the notice, answer "country:" with one of Spain, Brazil.`, remark],
    },
  ]
}

test "a blank is asked even if nothing hangs on it, or another form answers it" {
  expect asked("{notice} / {crew.replace("1980-01-01", "")} / {ann} / born: 1980-01-01")
    == ["Ann: When were they born?"]
}

test "an empty folder is asked for all that can be known to matter" {
  expect asked("") == [
    "Who is aboard?",
    "Which animals are aboard?",
    "Which ports have you called at?",
    "Unnamed vessel: When do you arrive?",
    "Unnamed vessel: When do you leave?",
  ]
}

test "a question on a form that wasn't sent is asked only while it could matter" {
  extra = """
    question: fever / about: vessel / answer: yes or no / ask: Any fever?
    document: health form / names: vessel / asks: fever
    {jab} / and: fever is yes
    """
  expect asked("{notice} / {crew} / {ann}", extra) == []
  expect asked("{notice.replace("Spain", "Brazil")} / {crew} / {ann}", extra)
    == ["Wren: Any fever?"]
}

test "the day that a condition is measured from is asked, until the condition is settled" {
  extra = """
    question: sold / about: vessel / answer: date / ask: When was it sold?
    document: bill of sale / names: vessel / asks: sold
    {jab} / and: left is after sold
    """
  expect asked("{notice} / {crew} / {ann}", extra) == []
  brazil = notice.replace("Spain", "Brazil")
  expect asked("{brazil} / {crew} / {ann}", extra) == ["Wren: When was it sold?"]
}

test "a paper's dates are asked if they're needed, or were left blank" {
  start = "{notice} / {crew} / form: passport / person: Ann"
  expect asked(start)
    == ["The passport in a:15: When was it issued?", "The passport in a:15: When does it expire?"]
  expect asked("{start} / expires: 2020-01-01") == []
  expect asked("{start} / {ann}") == []
  expect asked("{notice} / {crew} / {ann} / valid from:")
    == ["The passport in a:15: When does it come into force?"]
}

test "the day of issue is asked if the office needs it, even beside a first day" {
  extra = "requirement: r / for: person / reason: R / send: book, issued before arrival"
  expect asked(
    "{notice} / {crew} / {ann} / form: book / person: Ann / valid from: 2020-01-01",
    extra,
  ) == ["The book in a:19: When was it issued?"]
}

// What a form may have for one of its dates.
table Given          | dates: Size | has_blank: Bool {
  left_out           | 0           | false
  blank              | 0           | true
  once               | 1           | false
  two_ways           | 2           | false
  two_ways_and_blank | 2           | true
}

// Each of these dates suits the requirement below.
fn Given.lines(self, field: DateField) -> Text {
  year = if field == :expires { 2030 } else { 2020 }
  dates = List.filled_by(@dates, at => "{year + at}-01-01") + if @has_blank { [""] } else { [] }
  dates.map(date => "{field.label}: {date}").join(" / ")
}

test "a date is asked if it's blank, or needed and left out, and is inconsistent if it's disputed" {
  (terms, needs_span, needs_issue) = each(
    ("", false, false),
    (", valid on arrival", true, false),
    (", issued before arrival", false, true),
    (", valid on arrival, issued before arrival", true, true),
  )
  (issued, starts, expires) = (each(Given.all), each(Given.all), each(Given.all))
  fields = [
    (DateField.issued, issued, needs_issue or (needs_span and starts.dates == 0)),
    (DateField.starts, starts, false),
    (DateField.expires, expires, needs_span),
  ]

  var lines = "{notice} / {crew} / {ann} / form: book / person: Ann"
  var disputes = List<Topic?>(), questions = List<Topic?>()
  for (field, given, is_needed) in fields {
    lines += " / {given.lines(field)}"
    if given.dates > 1 { disputes.push(:date("a:19", field)) }
    if given.has_blank or (is_needed and given == :left_out) {
      questions.push(:date("a:19", field))
    }
  }

  items = items_for(lines, "requirement: r / for: person / reason: R / send: book{terms}")
  expect items.filter(item => item.part == :inconsistent).map(item => item.topic) == disputes
  raised = items.filter(item => item.part == :question).map(item => item.topic)
  expect raised.size == questions.size and questions.all(topic => raised.has(topic))

  // The paper counts only once all of those are settled.
  expect items.any(item => item.part == :pending) == (disputes.size + questions.size > 0)
}

test "a form that names nobody is asked who it's for" {
  packet = "{notice} / {crew} / {ann}"
  expect asked("{packet} / form: book") == ["The book in a:19: Which person is meant?"]
  expect asked("{packet} / form: book / person: ?") == ["The book in a:20: Which person is meant?"]
  expect asked("{packet} / form: letter / person: Ann")
    == ["The letter in a:19: Which vessel is meant?"]
}

test "blanks below a blank name are asked in the same reply" {
  expect asked(
    "{notice} / {crew} / person: / born: / person: ? / person: / born: 1990-01-01 / {ann}"
  )
    == [
      "The crew list in a:15: Which person is meant?",
      "The person in a:15: When were they born?",
      "The crew list in a:17: Which person is meant?",
      "The person in a:17: When were they born?",
      "The crew list in a:18: Which person is meant?",
    ]
}

test "a name that's listed again leaves its answer out once, unless a blank comes between" {
  (between, expected) = each(
    ("", "The crew list in a:11 leaves it out."),
    (
      "born:",
      "The crew list in a:11 leaves it out. It's blank in a:15. The crew list in a:11 leaves it out.",
    ),
  )
  list = "form: crew list / vessel: Wren / person: Ann / person: Ann / {between} / person: Ann"
  expect questions_in("{notice} / {list} / {ann}").map(item => item.details[1..].join(" "))
    == [expected]
}

const chip = """
  question: chip / about: person / answer: text / ask: What is their passport's chip number?
  document: chip report / names: person / asks: chip
  """

const chip_report = "{notice} / {crew} / {ann} / form: chip report / person: Ann"

test "saying that one doesn't know isn't an answer, in whichever common way it's said" {
  typed = each("T.B.C.", "N.A.", "n/ a", "dont know", "do not know", "not sure", "to be confirmed")
  expect asked("{chip_report} / chip: {typed}", chip)
    == ["Ann: What is their passport's chip number?"]
}

// What people type when they have no answer, word by word.
const shrugs: List<Text> = [
  "unknown", "not known", "don t know", "dont know", "do not know", "i don t know", "i do not know",
  "unsure", "not sure", "n a", "not applicable", "not available", "to follow",
  "tba", "t b a", "to be advised", "to be announced",
  "tbc", "t b c", "to be confirmed", "tbd", "t b d", "to be decided", "to be determined",
]

table Mark          | text: Str {
  space             | " "
  stop              | "."
  stop_and_space    | ". "
  slash             | "/"
  dash              | " – "
  apostrophe        | "'"
  turned_apostrophe | "‘"
  query             | "?"
  star              | "*"
}

test "no marks or capitals make an answer of not knowing, and a real word beside it does" (
  pick: u8,
  marks: [Mark; 5],
  is_shouted: Bool,
) {
  var typed = copy marks[0].text
  for at, word in shrugs[pick % shrugs.size].words().list() {
    typed += "{if is_shouted { word.upper_ascii() } else { copy word }}{marks[at + 1].text}"
  }

  expect asked("{chip_report} / chip: {typed}", chip).size == 1
  expect asked("{chip_report} / chip: {typed} 985", chip) == []
  expect asked("{notice} / {crew} / {ann} / form: book / person: {typed}")
    == ["The book in a:20: Which person is meant?"]
}

// Two documents ask this, and a book may answer it too.
const height = """
  question: height / about: person / answer: number / ask: How tall are they?
  document: card / names: person / asks: height
  document: badge / names: person / asks: height
  requirement: tall / for: person / reason: R / when: height is over 2 / send: letter
  """

// They're in the office's order.
type Sort = book | card | badge

table Said | line: Str {
  nothing  | ""
  blank    | "height:"
  unclear  | "height: tall"
  two_ways | "height: 1.800"
  clear    | "height: 1.8"
}

// Where a form gives its holder's name a second time.
type Again = above_answer | below_answer

data Sent { sort: Sort, is_anns: Bool, said: Said, again: Again? = none }

fn Sent.text(self) -> Text {
  name = "person: {if @is_anns { "Ann" } else { "Bo" }}"
  rest = match @again {
    none => copy @said.line
    some(:above_answer) => "{name} / {@said.line}"
    some(:below_answer) => "{@said.line} / {name}"
  }

  "form: {@sort.name} / {name} / {rest}"
}

// Returns the documents on which Ann is told to answer, as in "card or the badge".
fn where_to_answer(forms: [Sent]) -> Text? {
  packet = "{notice} / {crew} / person: Bo / {forms.map(form => form.text()).join(" / ")}"
  item = try questions_in(packet, height).first_where(each => each.headline.starts_with("Ann: "))
  expect Set.of(item.details).size == item.details.size
  item.details[0].trim_prefix("On the ").cut(',').0
}

// Answers on each of Ann's forms of these documents, and sends one if she has none.
fn answered(take forms: List<Sent>, documents: [Text]) -> List<Sent> {
  for sort in Sort.all.filter(each => documents.has(each.name)) {
    if not forms.any(form => form.is_anns and form.sort == sort) {
      forms.push(Sent { sort, is_anns: true, said: :nothing })
    }

    for edit form in forms {
      if form.is_anns and form.sort == sort { form.said = :clear }
    }
  }

  forms
}

test "a skipper who answers as the reply says isn't asked again, and is sent to no good form" (
  forms: List<Sent>,
) {
  anns = forms.filter(form => form.is_anns)
  at_fault = Sort.all.filter(sort => anns.any(form => {
    form.sort == sort and form.said != :clear and (form.said != :nothing or sort != :book)
  }))

  told = where_to_answer(forms) else {
    expect at_fault == [] and anns.any(form => form.said == :clear)
    return
  }

  for way in told.split_text(" or the ") {
    documents = way.split_text(" and the ").map(name => copy name)
    expect where_to_answer(answered(forms, documents)) is none
  }

  names = at_fault.map(sort => sort.name)
  expect told == if names.is_empty() { "card or the badge" } else { names.join(" and the ") }
}
