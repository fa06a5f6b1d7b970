import ./office { ann, crew, items_for, notice }
import ./reply { Item }

// The stay is from 2027-02-01 to 2027-02-20.
const stay = "valid from arrival to departure"
const waited = "{stay}, issued on or before arrival - 21 days"

// Ann owes a policy with these terms, and a book that she hasn't sent, so there's always an item.
// Each form takes ten lines, and the first is at line 20.
fn items(forms: [Str], terms: Str = stay, voyage: Str = notice) -> List<Item> {
  rules = """
    document: policy / names: person / renewable: yes
    requirement: r / for: person / reason: R / send: policy, {terms}
    requirement: shown / for: person / reason: R / send: policy, {terms} / and: book
    """
  var lines = "{voyage} / {crew} / {ann}".split_text(" / ").map(line => copy line)
  for at, form in forms {
    lines.grow_to(19 + 10 * at, "")
    lines.push("form: policy")
    if not form.contains("person:") { lines.push("person: Ann") }
    lines.extend(form.split_text(" / ").map(line => copy line))
  }

  items_for(lines.join("\n"), rules)
}

// Returns "met", or else the part of the reply that the requirement is in.
fn outcome(forms: [Str], terms: Str = stay, voyage: Str = notice) -> Text {
  item =
    items(forms, terms, voyage).first_where(each => each.headline == "Ann: r") else return "met"
  item.part.name
}

// Returns what's said of the forms.
fn said(forms: [Str], terms: Str = stay, voyage: Str = notice) -> List<Text> {
  item = items(forms, terms, voyage).first_where(each => each.headline == "Ann: shown")
    else panic("the book is missing")
  if item.details[0].cut_text(" - already ").1 is some(receipt) { return [receipt] }
  item.details[1..item.details.size - 1].map(line => copy line.trim_prefix("  The one in "))
}

const old_policy = "issued: 2026-02-11 / expires: 2027-02-10"
const from_11th = "issued: 2027-01-25 / valid from: 2027-02-11"
const renewal = "{from_11th} / expires: 2028-02-10"
const booster = "issued: 2027-01-25 / expires: 2028-02-10"

test "a renewal has to begin by the day after the old form expires" {
  expect outcome([old_policy, renewal]) == "met"
  expect outcome([renewal, old_policy]) == "met"
  expect outcome([old_policy, renewal.replace("2027-02-11", "2027-02-12")]) == "out_of_date"
  expect outcome([each(old_policy, renewal)]) == "out_of_date"
}

test "a backdated renewal doesn't cover the days before it was issued" {
  expect outcome([old_policy, renewal.replace("2027-01-25", "2027-02-11")]) == "met"
  expect outcome([old_policy, renewal.replace("2027-01-25", "2027-02-12")]) == "out_of_date"
}

test "another's form renews nothing" {
  expect outcome([old_policy, "person: Bo / {renewal}"]) == "out_of_date"
}

test "the issued dates are for a form that covers the start" {
  expect said([booster, old_policy], waited) == ["received, in a:30, and renewed"]
  expect outcome([booster, old_policy.replace("2027-02-10", "2027-02-01")], waited) == "met"
  expect outcome([booster, old_policy.replace("2027-02-10", "2027-01-31")], waited) == "out_of_date"
}

test "the first form to cover the start is named, unless one is enough by itself" {
  short = "issued: 2026-02-11 / expires: 2027-02-02"
  expect said([renewal, short, old_policy]) == ["received, in a:30, and renewed"]
  expect said([old_policy, renewal, booster]) == ["received, in a:40"]
}

test "only a span can be renewed, and a day beside it has to be reached with no gap" {
  expect outcome([old_policy, renewal], "valid on arrival, valid on departure") == "out_of_date"
  expect outcome([old_policy, renewal], "{stay}, valid on 2028-02-10") == "met"

  later = "issued: 2028-02-12 / expires: never"
  expect outcome([old_policy, renewal, later], "{stay}, valid on 2028-02-12") == "out_of_date"
}

test "a span that's backward still has to be covered at both ends" {
  backward = "valid from departure to arrival"
  expect outcome([each(old_policy, renewal)], backward) == "out_of_date"
  expect outcome([old_policy, renewal], backward) == "met"
}

test "a disputed stay is met if it's covered whichever answer is right" {
  voyage = "{notice} / {each("arrival: 2027-02-15", "departure: 2027-02-05")}"
  expect said([renewal, old_policy], stay, voyage) == ["received, in a:30, and renewed"]
}

// Returns the place and the label of each of the forms' dates that's asked for.
fn asked(forms: [Str], terms: Str = stay, voyage: Str = notice) -> List<Text> {
  items(forms, terms, voyage).filter_map(item => {
    :date(place, field) = try item.topic else return none
    if item.part == :question { "{place} {field.label}" } else { none }
  })
}

const unsettled = "can't be checked until the dates are settled."

test "a renewal is asked when it expires, but not for a day of issue that it doesn't need" {
  forms = [old_policy, "valid from: 2027-02-11"]
  expect outcome(forms, waited) == "pending"
  expect asked(forms, waited) == ["a:30 expires"]
  expect said(forms, waited) == ["a:20 expires on 2027-02-10.", "a:30 {unsettled}"]
}

test "a booster that's too recent to count alone is asked when it expires" {
  forms = [old_policy, "issued: 2027-01-25"]
  expect asked(forms, waited) == ["a:30 expires"]
  expect said(forms, waited)[1] == "a:30 {unsettled}"
}

test "a form in the middle is asked when it begins" {
  forms = ["issued: 2026-02-11 / expires: 2027-02-03", "expires: 2027-02-10", renewal]
  expect outcome(forms) == "pending"
  expect asked(forms) == ["a:30 issued"]
  expect said(forms)
    == ["a:20 expires on 2027-02-03.", "a:30 {unsettled}", "a:40 isn't valid until 2027-02-11."]
}

test "the form for the start is asked for what it leaves out, and still says when it expires" {
  forms = ["{each("", "valid from: 2026-02-11")} / expires: 2027-02-10", renewal]
  expect outcome(forms, waited) == "pending"
  expect asked(forms, waited) == ["a:20 issued"]
  expect said(forms, waited)[0] == "a:20 expires on 2027-02-10."
}

test "no date is asked if no answer could make the forms enough" {
  (first, second) = each(
    (old_policy, "valid from: 2027-02-12"),
    ("issued: 2027-01-25 / expires: 2027-02-10", from_11th),
    ("expires: 2027-02-09", renewal),
  )
  forms = [first, second]
  expect outcome(forms, waited) == "out_of_date"
  expect asked(forms, waited) == []
  expect not said(forms, waited).any(line => line.ends_with(unsettled))
}

test "no date is asked of a form that could add nothing to the others" {
  spare = each("expires: 2027-02-10", "expires: 2027-01-31", "issued: 2027-02-21")
  expect asked([old_policy, from_11th, spare]) == ["a:30 expires"]
  expect not said([old_policy, from_11th, spare])[2].ends_with(unsettled)
  expect asked([old_policy, renewal, from_11th]) == []
}

test "a renewal with a blank or disputed date doesn't count yet" {
  (line, questions) = each(("issued:", 1), ("expires: 2029-01-01", 0), ("issued: 2027-01-26", 0))
  forms = [old_policy, "{renewal} / {line}"]
  expect outcome(forms) == "pending"
  expect asked(forms).size == questions
  expect said(forms)[1] == "a:30 {unsettled}"
}

test "a stay that's in doubt leaves the forms undecided, unless they fall short either way" {
  short = "{from_11th} / expires: 2027-02-19"
  expect outcome([old_policy, short], stay, "{notice} / departure: 2027-02-19") == "pending"
  expect outcome([old_policy, short], stay, "{notice} / departure: 2027-02-21") == "out_of_date"

  open_ended = notice.replace("2027-02-20", "")
  expect outcome([old_policy, renewal], stay, open_ended) == "pending"
  expect asked([old_policy, from_11th], stay, open_ended) == ["a:30 expires"]
}

fn slipped(form: Str) -> Text { "person: Ann Lee / {form}" }

const held_up = "can't count until the names agree."

test "a slip on either form leaves a renewal undecided" {
  expect outcome([old_policy, slipped(renewal)]) == "pending"
  expect said([old_policy, slipped(renewal)]) == ["a:20 expires on 2027-02-10.", "a:30 {held_up}"]
  expect outcome([slipped(old_policy), booster], waited) == "pending"
  expect said([slipped(old_policy), booster], waited)
    == ["a:20 {held_up}", "a:30 was issued on 2027-01-25."]
}

test "a slip holds up nothing where its form isn't needed, or wouldn't be enough" {
  expect said([slipped(old_policy), old_policy, renewal]) == ["received, in a:30, and renewed"]
  expect said([slipped(old_policy), slipped(booster)])
    == ["a:20 expires on 2027-02-10.", "a:30 {held_up}"]
  expect outcome([old_policy, slipped(renewal.replace("2027-02-11", "2027-02-12"))])
    == "out_of_date"
}

test "dates are still asked for beside a slip" {
  expect asked([slipped(old_policy), from_11th]) == ["a:30 expires"]
  expect said([old_policy, slipped(from_11th)])[1] == "a:30 {unsettled}"
  expect asked([old_policy, slipped(renewal), from_11th]) == ["a:40 expires"]
}

// The rest of this file tests against a plain model, which goes through the stay day by day.

// A day of February. There are few, so that forms often touch or just miss.
type Date = Int where 1 <= it <= 7

data Sent { issued: Date?, starts: Date?, expires: Date?, has_slip: Bool }

// The second answers may or may not be the same as the first.
data Stay { arrival: Date, departure: Date, other_arrival: Date?, other_departure: Date? }

fn date_line(label: Str, date: Date?) -> Text {
  if date is some(day) { "{label}: 2027-02-0{day}" } else { "" }
}

fn Sent.text(self) -> Text {
  dates = [
    date_line("issued", @issued),
    date_line("valid from", @starts),
    date_line("expires", @expires),
  ].join(" / ")
  if @has_slip { slipped(dates) } else { dates }
}

fn Stay.text(self) -> Text {
  // These take the place of the port's lines, so that the forms keep their line numbers.
  others = "{date_line("arrival", @other_arrival)} / {date_line("departure", @other_departure)}"
  first = notice.replace("02-01", "02-0{@arrival}").replace("02-20", "02-0{@departure}")
  "{first.cut_text("port:").0}port: none / {others}"
}

fn Stay.readings(self) -> List<(Date, Date)> {
  [@arrival, @other_arrival else @arrival].flat_map(from => {
    [@departure, @other_departure else @departure].map(to => (from, to))
  })
}

fn Sent.covers(self, day: Int) -> Bool {
  firsts = [@issued, @starts].filter_map(first => first)
  not @has_slip
    and not firsts.is_empty()
    and firsts.all(first => first <= day)
    and @expires is some(last)
    and day <= last
}

const by_the_2nd = "{stay}, issued on or before 2027-02-02"

fn is_enough(sent: [Sent], from: Date, to: Date) -> Bool {
  for day in min(from, to)..=max(from, to) {
    if not sent.any(form => form.covers(day)) { return false }
  }

  sent.any(form => form.covers(from) and form.issued is some(issued) and issued <= 2)
}

// The slip is corrected, and the dates that were left out are the best that they could be.
fn Sent.at_best(self) -> Sent {
  Sent { issued: @issued else 1, starts: @starts, expires: @expires else 7, has_slip: false }
}

fn check_against_model(sent: [Sent], visit: Stay) {
  texts = sent.map(form => form.text())
  forms = texts.map(text => text[..])
  readings = visit.readings()
  best = sent.map(form => form.at_best())
  expected = if readings.all(((from, to)) => is_enough(sent, from, to)) {
    "met"
  } else if readings.any(((from, to)) => is_enough(best, from, to)) {
    "pending"
  } else if sent.is_empty() {
    "missing"
  } else {
    "out_of_date"
  }

  expect outcome(forms, by_the_2nd, visit.text()) == expected

  // Dates are asked only while the requirement is undecided, and then those asked are all it needs.
  questions = asked(forms, by_the_2nd, visit.text())
  if expected != "pending" { expect questions == [] }
  answered = List.filled_by(sent.size, at => Sent {
    ..best[at],
    issued: if questions.has("a:{20 + 10 * at} issued") {
      best[at].issued
    } else {
      sent[at].issued
    },
    expires: if questions.has("a:{20 + 10 * at} expires") {
      best[at].expires
    } else {
      sent[at].expires
    },
  })

  for (from, to) in readings {
    expect is_enough(answered, from, to) == is_enough(best, from, to)
  }
}

test "renewals agree with the plain model" (sent: List<Sent>, visit: Stay) {
  check_against_model(sent, visit)
}

test "a form and its renewal agree with the model, with each date left out or close to the join" {
  first = Sent {
    issued: each(none, some(2), some(3)),
    starts: each(none, some(1)),
    expires: each(none, some(4)),
    has_slip: false,
  }

  second = Sent {
    issued: each(none, some(5), some(6)),
    starts: each(none, some(5)),
    expires: each(none, some(5), some(6)),
    has_slip: each(false, true),
  }

  visit = Stay { arrival: 3, departure: 6, other_arrival: none, other_departure: none }
  check_against_model([first, second], visit)
}
