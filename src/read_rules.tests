import ./office { with_breaks }

// Each case's own lines begin at line 11.
const start = """
  office: Test
  question: arrival
    about: vessel
    answer: date
    ask: When?
  document: Notice
    names: vessel
    lists: person, port
    asks: Arrival

  """

const requirement = "requirement: r / for: vessel / reason: Because."

fn refusal(lines: Str) -> Text {
  _ = read_rules(start + "\n" + with_breaks(lines)) catch e {
    return "{e.line else 0}: {e.message}"
  }

  "accepted"
}

test "questions and documents are read, in any order" {
  rules = read_rules(
    start + """
      document: Passport
        names: person
        asks: Role
        ignores: Number
      question: role
        about: person
        answer: One of Skipper, Deck Hand
        ask: What do they do?
      requirement: identity
        for: person
        reason: Because.
        send: passport
      """
  )
  expect rules.office == "Test"
  expect rules.list_of(:person) == "notice" and rules.list_of(:animal) is none
  expect rules.question("role").format == :choice(["Skipper", "Deck Hand"])
  expect rules.document("passport") == Document {
    name: "Passport",
    names: [:person],
    is_shared: false,
    is_renewable: false,
    lists: [],
    asks: ["role"],
    ignores: ["number"],
  }
}

test "a document is shared only if the office says yes" {
  (line, is_shared) = each(("shared: yes", true), ("Shared: YES", true), ("shared: no", false))
  lines = "document: visa / {line} / names: person / {requirement} / send: notice"
  rules = read_rules(start + with_breaks(lines))
  expect rules.document("visa").is_shared == is_shared
  expect not rules.document("notice").is_shared
}

test "\"shared:\" with any word but yes or no is refused" {
  expect refusal("shared: {each("sometimes", "y", "true", "yes, no", "?")}")
    == `11: "shared" can only be yes or no`
  expect refusal("shared: no / shared: yes") == `12: "shared" is given twice`
}

test "a document is renewable only if the office says yes" {
  (line, is_renewable) =
    each(("renewable: yes", true), ("Renewable: YES", true), ("renewable: no", false), ("", false))
  lines = "document: policy / {line} / names: vessel / {requirement} / send: policy / and: notice"
  rules = read_rules(start + with_breaks(lines))
  expect rules.requirements[0].alternatives[0].map(need => need.is_renewable)
    == [is_renewable, false]
  expect not rules.document("policy").is_shared
}

test "\"renewable:\" with any word but yes or no is refused" {
  expect refusal("renewable: {each("yearly", "y", "true", "yes, no", "?")}")
    == `11: "renewable" can only be yes or no`
  expect refusal("renewable: no / renewable: yes") == `12: "renewable" is given twice`
}

test "a line that isn't understood is refused" {
  expect refusal("hello") == `11: expected "label: value"`
  expect refusal("asks:") == `11: nothing follows "asks:"`
  expect refusal("names: person") == `11: "names" is given twice`
  expect refusal("akss: x").starts_with(`11: "akss" doesn't belong here`)
  expect refusal("document: notice") == "11: there's already a document with this name"
  expect refusal("document: x") == `11: this document has no "names:" line`
  expect refusal("document: x / names: boat").starts_with(`12: "boat" isn't vessel`)
  expect refusal("question: x / about: vessel / answer: any").starts_with("13: an answer is")
  expect refusal("question: expires").starts_with(`11: "expires" can't be a label`)
}

test "questions and documents have to fit together" {
  expect refusal("asks: age") == `11: there's no question "age"`
  expect refusal("ignores: arrival") == "11: a question can't be ignored"
  expect refusal("document: x / names: animal") == `11: no document has "lists: animal"`
  expect refusal("document: x / names: port").starts_with("12: a document names a vessel")
  expect refusal("document: x / names: vessel / lists: port")
    == "13: the notice already lists ports"
  expect refusal("document: x / names: person / lists: cargo").starts_with("13: a list has to name")
  expect refusal("document: x / names: person / asks: arrival")
    == `13: "arrival" is about a vessel, and this document has none`
  expect refusal("question: x / about: vessel / answer: text / ask: ?")
    == "11: no document asks this question"
  expect refusal("question: x / about: vessel / answer: text / ask: ? / must be: over 1")
    == `15: "must be" is for a number or a date`
  expect refusal("question: x / about: vessel / answer: date / counts: person")
    .starts_with("14: a head count is")
}

test "a requirement's lines are grouped into alternatives" {
  lines = """
    {requirement} / send: notice, valid from arrival to arrival + 1 year / and: notice
    or send: notice, issued on or after 2020-01-01 - 2 weeks
    """
  rules = read_rules(start + "\n" + with_breaks(lines))
  [[dated, plain], [recent]] = rules.requirements[0].alternatives else panic("wrongly grouped")
  expect dated.terms.map(term => (term.term, term.date.shift))
    == [(:valid_from, :days(0)), (:valid, :months(12))]
  expect plain.terms.map(term => (term.term, term.date.base))
    == [(:not_lapsed, :answer("arrival", :vessel))]
  expect recent.terms[0].term == :issued(:at_least)
  expect recent.terms[0].date.base == :fixed(18_262) and recent.terms[0].date.shift == :days(-14)
}

test "a requirement that's unclear, or that nothing could meet, is refused" {
  expect refusal(requirement) == `11: this requirement has no "send:" line`
  expect refusal("{requirement} / and: notice") == `14: "and:" has nothing above it to add to`
  expect refusal("{requirement} / send: notice / send: notice")
    .starts_with(`15: write "send:" first`)
  expect refusal("{requirement} / send: visa") == `14: there's no document "visa"`
  expect refusal("requirement: r / for: person / send: notice")
    == `13: "notice" doesn't name a person, so it can't count for one`
  expect refusal("{requirement} / send: notice, fresh").starts_with(`14: expected "valid on DATE"`)

  date = each("Tuesday", "arrival + 6", "arrival + -6 days", "arrival + 999999999999999999 years")
  expect refusal("{requirement} / send: notice, valid on {date}").contains("isn't a date")
}

test "a condition that could never hold, or that a typo could dodge, is refused" {
  rest = """
    asks: pets, flag, size / question: pets / about: vessel / answer: yes or no / ask: ?
    question: flag / about: vessel / answer: text / ask: ?
    question: size / about: vessel / answer: number / ask: ? / {requirement} / send: notice / when:
    """
  expect refusal("{rest} cats is yes") == `28: expected the name of a question, and then "is"`
  expect refusal("{rest} pets is yse") == `28: "pets" can only be yes or no`
  expect refusal("{rest} pets is no, yse") == `28: "pets" can only be yes or no`
  expect refusal("{rest} flag is Malta").starts_with("28: a skipper's misspelling would waive this")
  expect refusal("{rest} size is big").starts_with(`28: expected "under"`)
  expect refusal("{rest} arrival is soon").starts_with(`28: expected "before"`)
  expect refusal("{rest} arrival is before size").contains("isn't a date")
  expect refusal("{rest} flag is not Malta") == "accepted"
  expect refusal("{rest} flag is not Norway, Oran, Côte d'Or, Or-Yehuda") == "accepted"
  expect refusal("{rest} pets is no / {each("and", "or when")}: flag is not Malta nor Spain")
    .starts_with("29: separate the answers with a comma alone")
}

test "a date about someone else, or a count or a name with no list to check it by, is refused" {
  born = "asks: born / question: born / about: person / answer: date / ask: ?"
  expect refusal("{born} / {requirement} / send: notice, valid on born")
    .starts_with(`19: "born" isn't a date that a vessel has`)

  answer = each("animal", "number / counts: animal")
  expect refusal("asks: x / question: x / about: vessel / answer: {answer} / ask: ?")
    == `12: no document has "lists: animal"`
}

test "the arrival has to be a date about the vessel" {
  (right, wrong) = each(("answer: date", "answer: text"), ("about: vessel", "about: person"))
  expect read_rules(
    start.replace(right, wrong) + with_breaks("{requirement} / send: notice")
  ) fails Mistake { line: none, .. }
}

test "an office needs a name, a day of arrival and a requirement" {
  expect refusal("") == "0: nothing is required"
  expect read_rules("") fails Mistake { line: none, .. }
  expect read_rules("office: Test") fails Mistake { line: none, .. }
}
