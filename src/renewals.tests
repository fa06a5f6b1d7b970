import ./office { ann, crew, items_for, notice }
import ./reply { Item }

// The stay is from 2027-02-01 to 2027-02-20.
const stay = "valid from arrival to departure"
const waited = "{stay}, issued on or before arrival - 21 days"

// Ann owes a policy with these terms, and a book that she hasn't sent, so there's always an item.
// Each form takes ten lines, and the first is at line 20.
fn items(forms: [Str], terms: Str = stay, voyage: Str = notice) -> List<Item> {
  rules = """
    document: policy / names: person / renewable: yes
    requirement: r / for: person / reason: R / send: policy, {terms}
    requirement: shown / for: person / reason: R / send: policy, {terms} / and: book
    """
  var lines = "{voyage} / {crew} / {ann}".split_text(" / ").map(line => copy line)
  for at, form in forms {
    lines.grow_to(19 + 10 * at, "")
    lines.push("form: policy")
    if not form.contains("person:") { lines.push("person: Ann") }
    lines.extend(form.split_text(" / ").map(line => copy line))
  }

  items_for(lines.join("\n"), rules)
}

// Returns "met", or else the part of the reply that the requirement is in.
fn outcome(forms: [Str], terms: Str = stay, voyage: Str = notice) -> Text {
  item =
    items(forms, terms, voyage).first_where(each => each.headline == "Ann: r") else return "met"
  item.part.name
}

// Returns what's said of the forms.
fn said(forms: [Str], terms: Str = stay, voyage: Str = notice) -> List<Text> {
  item = items(forms, terms, voyage).first_where(each => each.headline == "Ann: shown")
    else panic("the book is missing")
  if item.details[0].cut_text(" - already ").1 is some(receipt) { return [receipt] }
  item.details[1..item.details.size - 1].map(line => copy line.trim_prefix("  The one in "))
}

const old_policy = "issued: 2026-02-11 / expires: 2027-02-10"
const from_11th = "issued: 2027-01-25 / valid from: 2027-02-11"
const renewal = "{from_11th} / expires: 2028-02-10"
const booster = "issued: 2027-01-25 / expires: 2028-02-10"

test "a renewal has to begin by the day after the old form expires" {
  expect outcome([old_policy, renewal]) == "met"
  expect outcome([renewal, old_policy]) == "met"
  expect outcome([old_policy, renewal.replace("2027-02-11", "2027-02-12")]) == "out_of_date"
  expect outcome([each(old_policy, renewal)]) == "out_of_date"
}

test "a backdated renewal doesn't cover the days before it was issued" {
  expect outcome([old_policy, renewal.replace("2027-01-25", "2027-02-11")]) == "met"
  expect outcome([old_policy, renewal.replace("2027-01-25", "2027-02-12")]) == "out_of_date"
}

test "another's form renews nothing" {
  expect outcome([old_policy, "person: Bo / {renewal}"]) == "out_of_date"
}

test "the issued dates are for a form that covers the start" {
  expect said([booster, old_policy], waited) == ["received, in a:30, and renewed"]
  expect outcome([booster, old_policy.replace("2027-02-10", "2027-02-01")], waited) == "met"
  expect outcome([booster, old_policy.replace("2027-02-10", "2027-01-31")], waited) == "out_of_date"
}

test "the first form to cover the start is named, unless one is enough by itself" {
  short = "issued: 2026-02-11 / expires: 2027-02-02"
  expect said([renewal, short, old_policy]) == ["received, in a:30, and renewed"]
  expect said([old_policy, renewal, booster]) == ["received, in a:40"]
}

test "only a span can be renewed, and a day beside it has to be reached with no gap" {
  expect outcome([old_policy, renewal], "valid on arrival, valid on departure") == "out_of_date"
  expect outcome([old_policy, renewal], "{stay}, valid on 2028-02-10") == "met"

  later = "issued: 2028-02-12 / expires: never"
  expect outcome([old_policy, renewal, later], "{stay}, valid on 2028-02-12") == "out_of_date"
}

test "a span that's backward still has to be covered at both ends" {
  backward = "valid from departure to arrival"
  expect outcome([each(old_policy, renewal)], backward) == "out_of_date"
  expect outcome([old_policy, renewal], backward) == "met"
}

test "a disputed stay is met if it's covered whichever answer is right" {
  voyage = "{notice} / {each("arrival: 2027-02-15", "departure: 2027-02-05")}"
  expect said([renewal, old_policy], stay, voyage) == ["received, in a:30, and renewed"]
}
