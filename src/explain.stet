// Tells the skipper what would meet a requirement, and why what was sent doesn't.
import ./boat { Boat }
import ./conditions { candidates, fires, passes_all }
import ./duties { Duty, demand }
import ./offers { Verdict, offered, verdicts }
import ./papers { Dates, Day, Demand, Identity, Limit, Paper, Start }
import ./renewals { first_to_start, is_renewed }
import ./reply { Item, Part }
import ./rules { Clause, Need, Requirement, Rules }
import ./subjects { Subject }
import ./values { day_text }

pub fn explain(duty: Duty, rules: Rules, boat: Boat) -> Item {
  claim is_about(result, duty.subject, duty.requirement)

  var details = grounds(duty, rules, boat)
  for choice, needs in duty.requirement.alternatives {
    for index, need in needs {
      lead = if index > 0 { " and" } else if choice > 0 { "Or" } else { "Send" }
      details.append(need_lines(lead, need, duty, rules, boat))
    }
  }

  Item {
    part: part_for(duty, boat),
    headline: "{duty.subject.name}: {duty.requirement.name}",
    reason: duty.requirement.reason,
    details,
  }
}

pub spec fn is_about(item: Item, subject: Subject, requirement: Requirement) -> Bool {
  item.headline == "{subject.name}: {requirement.name}" and item.reason == requirement.reason
}

// It's worded as if they were listed, but it's owed only if they turn out to be aboard.
pub fn explain_unlisted(duty: Duty, rules: Rules, boat: Boat) -> Item {
  claim is_about_unlisted(result, duty.subject, duty.requirement)

  headline = "{duty.subject.name} (if aboard): {duty.requirement.name}"
  Item { ..explain(duty, rules, boat), part: :pending, headline }
}

pub spec fn is_about_unlisted(item: Item, subject: Subject, requirement: Requirement) -> Bool {
  item.part == :pending
    and item.headline == "{subject.name} (if aboard): {requirement.name}"
    and item.reason == requirement.reason
}

// For a duty that's open.
pub fn part_for(duty: Duty, boat: Boat) -> Part {
  if duty.applies == :unknown or duty.is_met == :unknown { return :pending }
  has_every_paper = duty.requirement.alternatives.any(needs => {
    needs.all(need => offered(demand(need, duty.subject, boat), duty, boat).size > 0)
  })

  if has_every_paper { :out_of_date } else { :missing }
}

// Quotes the answers that called for the requirement, or else says which answers would.
fn grounds(duty: Duty, rules: Rules, boat: Boat) -> List<Text> {
  triggers = duty.requirement.triggers
  if triggers.first_where(trigger => fires(trigger, duty.subject, boat) == :yes) is some(fired) {
    return fired.map(clause => "You told us: {evidence(clause, duty.subject, rules, boat)}")
  }

  open = triggers.filter(trigger => fires(trigger, duty.subject, boat) == :unknown)
  ways = open.map(trigger => trigger.map(clause => wording(clause, duty.subject)).join(" and "))
  ["Only if: {ways.join("; or if ")}"]
}

fn evidence(clause: Clause, subject: Subject, rules: Rules, boat: Boat) -> Text {
  witnesses = candidates(clause, subject, boat)
  witness = witnesses.first_where(each => passes_all(clause.conditions, each, boat) == :yes)
    else panic("a clause that holds, holds of someone")
  quotes = Set.of(clause.conditions.map(condition => condition.question)).map(question => {
    answer = witness.answers.first_where(
      each => each.question == question and each.value is not none
    ) else panic("a condition that holds has an answer")
    "{rules.question(question).name} is {answer.typed} ({answer.place})"
  })

  if witness.identity == subject.identity {
    quotes.join(", ")
  } else {
    "for {witness.name}, {quotes.join(", ")}"
  }
}

fn wording(clause: Clause, subject: Subject) -> Text {
  text = clause.conditions.map(condition => condition.text).join(" and ")
  if clause.about == subject.identity.kind or clause.about == :vessel {
    text
  } else {
    "for some {clause.about.name}, {text}"
  }
}

// Says what to send, and then what became of each form that was sent for it.
fn need_lines(lead: Str, need: Need, duty: Duty, rules: Rules, boat: Boat) -> List<Text> {
  wanted = demand(need, duty.subject, boat)
  papers = offered(wanted, duty, boat)
  line = "{lead}: {rules.document(need.document).name}{required_dates(need, wanted, papers)}"
  if receipt(papers, duty.subject.identity, wanted) is some(text) { return ["{line} - {text}"] }
  [line] + verdicts(papers, wanted).map(((paper, verdict)) => {
    "  The one in {paper.place} {verdict_text(verdict, paper.dates, wanted)}."
  })
}

// Returns a text such as ", valid on arrival (2027-01-20)".
fn required_dates(need: Need, wanted: Demand, papers: [Paper]) -> Text {
  var text = ""
  for index, term in need.terms {
    limit = wanted.limits[index]

    // This one goes without saying, until a paper falls foul of it.
    if term.term == :not_lapsed and papers.all(paper => paper.dates.meets(limit) == :yes) {
      continue
    }

    text.add("{term.words} {term.date.text}")
    days = limit.days.map(day => day_text(day)).join(" or ")
    if not days.is_empty() and days != term.date.text { text.add(" ({days})") }
  }

  text
}

// Returns none unless the papers meet the demand.
fn receipt(papers: [Paper], holder: Identity, wanted: Demand) -> Text? {
  if papers.first_where(paper => paper.counts(holder, wanted) == :yes) is some(good) {
    return "already received, in {good.place}"
  }

  if is_renewed(papers, holder, wanted) != :yes { return none }
  "already received, in {first_to_start(papers, wanted).place}, and renewed"
}

fn verdict_text(verdict: Verdict, dates: Dates, wanted: Demand) -> Text {
  match verdict {
    :waits_for_names => "can't count until the names agree"
    :waits_for_dates => "can't be checked until the dates are settled"
    :out_of_date =>
      Set.of(wanted.limits.filter_map(limit => fault(dates, limit))).keys().join(" and ")
  }
}

// Returns the date that rules a paper out, if one does.
fn fault(dates: Dates, limit: Limit) -> Text? {
  if dates.meets(limit) != :no { return none }
  if limit.term is :issued(_) { return when_issued(dates) }
  if dates.expires is :on(last) and limit.days.any(day => last < day) {
    return "expires on {day_text(last)}"
  }

  // So it starts too late. If it's backdated, that's down to its day of issue.
  if not is_backdated(dates) { return "isn't valid until {day_text(dates.period().first)}" }
  if dates.issued is :disputed(_) { return "starts too late, whenever it was issued" }
  when_issued(dates)
}

fn when_issued(dates: Dates) -> Text {
  :on(issued) = dates.issued else panic("only a known date rules one out")
  "was issued on {day_text(issued)}"
}

// It gives a day of issue that's after each "valid from" that it has.
fn is_backdated(dates: Dates) -> Bool {
  latest_of(dates.issued) is some(issued)
    and latest_of(dates.starts) is some(starts)
    and starts < issued
}

fn latest_of(start: Start) -> Day? {
  match start {
    :not_given => none
    :on(day) | :disputed(day) => day
  }
}
