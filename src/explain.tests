import ./office { ann, crew, items_for, notice }

// Returns the one item that Ann's papers lead to.
fn only_item(papers: Str) -> Item {
  items = items_for("{notice} / {crew} / {papers}")
  expect items.size == 1
  items[0]
}

const wanted =
  "Send: passport, valid from arrival (2027-02-01) to departure + 6 months (2027-08-20)"

test "any one complete alternative is enough, whatever else was sent" {
  book = "form: book / person: Ann / issued: 2020-01-01 / expires: never"
  letter = "form: letter / person: Ann / vessel: Wren"
  expired = "form: passport / person: Ann / issued: 2010-01-01 / expires: 2020-01-01"
  papers = each(copy ann, "{book} / {letter}", "{expired} / {ann}", "{expired} / {book} / {letter}")
  expect items_for("{notice} / {crew} / {papers}") == []
}

test "a missing paper comes with its reason, its dates and what's already here" {
  expect only_item("form: letter / person: Ann / vessel: Wren") == Item {
    part: :missing,
    headline: "Ann: identity",
    reason: "We need to know who.",
    details: [
      wanted,
      "Or: book, valid on arrival (2027-02-01)",
      " and: letter - already received, in a:15",
    ],
  }
}

test "every alternative is offered, with all that it needs" {
  extra = """
    requirement: r / for: person / reason: R / send: book / or send: letter
    or send: passport / and: vaccination / and: letter
    """
  expect items_for("{notice} / {crew} / {ann}", extra).map(item => item.details) == [
    [
      "Send: book",
      "Or: letter",
      "Or: passport - already received, in a:15",
      " and: vaccination",
      " and: letter",
    ],
  ]
}

test "a paper that's out of date says which of its dates is wrong" {
  (dates, verdict) = each(
    ("issued: 2020-01-01 / expires: 2027-08-19", "expires on 2027-08-19"),
    ("issued: 2027-02-02 / expires: never", "isn't valid until 2027-02-02"),
    ("issued: 2027-02-02 / valid from: 2027-01-01 / expires: never", "was issued on 2027-02-02"),
    (
      "issued: 2027-02-02 / valid from: 2027-01-01 / expires: 2027-03-01",
      "was issued on 2027-02-02 and expires on 2027-03-01",
    ),
    (
      "valid from: 2027-02-02 / expires: 2027-03-01",
      "isn't valid until 2027-02-02 and expires on 2027-03-01",
    ),
  )
  item = only_item("form: passport / person: Ann / {dates}")
  expect item.part == :out_of_date
  expect item.details[..2] == [wanted, "  The one in a:15 {verdict}."]
}

test "a paper can be too old" {
  extra = "requirement: r / for: person / reason: R / send: book, issued after arrival - 1 day"
  [item] = items_for(
    "{notice} / {crew} / {ann} / form: book / person: Ann / issued: 2027-01-31",
    extra,
  ) else panic("expected one item")
  expect item.details == [
    "Send: book, issued after arrival - 1 day (2027-01-31)",
    "  The one in a:19 was issued on 2027-01-31.",
  ]
}

test "an expired paper doesn't count, even where the office gave no dates" {
  expect only_item("expires: 2027-01-31 / {ann}").details[1..] == [
    " and: crew list, in force on arrival (2027-02-01)",
    "  The one in a:11 expires on 2027-01-31.",
  ]
}

test "a paper issued after the arrival doesn't count, even if it's backdated and needs no dates" {
  expect only_item("issued: 2027-02-02 / valid from: 2027-01-01 / {ann}").details[1..] == [
    " and: crew list, in force on arrival (2027-02-01)",
    "  The one in a:11 was issued on 2027-02-02.",
  ]
}

const jab = """
  requirement: jab / for: person / reason: Fever. / send: vaccination
  when: country is Brazil / and: born is before arrival - 1 year / or when: pets is yes
  """

test "a requirement quotes the answers that called for it" {
  [item] = items_for("{notice.replace("Spain", "Brazil")} / {crew} / {ann}", jab)
    else panic("expected one item")
  expect item.details == [
    "You told us: for Vigo, country is Brazil (a:9)",
    "You told us: born is 1980-01-01 (a:14)",
    "Send: vaccination",
  ]
}

test "a requirement that may apply is told in the same reply" {
  items = items_for("{notice.replace("Spain", "")} / {crew} / {ann}", jab)
  [item] = items.filter(each => each.part == :pending) else panic("expected one item")
  expect item.details == [
    "Only if: for some port, country is Brazil and born is before arrival - 1 year",
    "Send: vaccination",
  ]
}

// The boat arrives on 2027-02-01, so one of these days is early enough.
const days: List<Text> = ["2027-01-31", "2027-02-02", "2027-02-03", "2027-02-04"]

// Tries a date left out, given once and given two ways. The latest comes last.
fn each_dating() -> List<Text> {
  last = each(-1..days.size)
  if last < 0 { return [] }
  first = each(0..last + 1)
  if first == last { [days[last]] } else { [days[first], days[last]] }
}

test "a paper that starts too late says why, and never gives a first day before its issue" {
  (issued, starts) = (each_dating(), each_dating())
  lines = issued.map(day => "issued: {day}") + starts.map(day => "valid from: {day}")
  terms = each("", ", valid from arrival to departure", ", issued before arrival")
  items = items_for(
    "{notice} / {crew} / {ann} / form: book / person: Ann / expires: never / {lines.join(" / ")}",
    "requirement: r / for: person / reason: R / send: book{terms}",
  )

  // Dates in this form compare as text.
  is_late = [issued, starts].any(dates => dates is [day] and day > "2027-02-01")
  refusals = items.filter(item => item.part == :out_of_date)
  expect refusals.size == if is_late { 1 } else { 0 }
  for item in refusals {
    verdict = item.details[1].trim_prefix("  The one in a:19 ")
    if verdict.cut_text("isn't valid until ") is (_, some(rest)) {
      expect issued.all(day => day <= rest.first_bytes(10))
    }

    is_backdated = starts.last() is some(start) and issued.any(day => day > start)
    if is_backdated and issued is [day] {
      expect verdict == "was issued on {day}."
    } else if is_backdated {
      expect verdict == "starts too late, whenever it was issued."
    } else {
      first = if starts is [day] { day } else { issued[0] }
      expect verdict.contains("isn't valid until {first}")
    }
  }
}
