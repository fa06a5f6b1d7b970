// Tells the skipper what would meet a requirement, and why what was sent doesn't.
import ./boat { Boat }
import ./conditions { candidates, fires, passes_all }
import ./duties { Duty, demand }
import ./papers { Dates, Day, Demand, Limit, Paper, Start }
import ./renewals { first_to_start, is_renewed, roles, wait_only_for_names }
import ./reply { Item, Part }
import ./rules { Clause, Need, Requirement, Rules }
import ./subjects { Subject }
import ./values { day_text }

pub fn explain(duty: Duty, rules: Rules, boat: Boat) -> Item {
  claim is_about(result, duty.subject, duty.requirement)

  var details = grounds(duty, rules, boat)
  for choice, needs in duty.requirement.alternatives {
    for index, need in needs {
      lead = if index > 0 { " and" } else if choice > 0 { "Or" } else { "Send" }
      details.append(need_lines(lead, need, duty, rules, boat))
    }
  }

  Item {
    part: part_for(duty, boat),
    headline: "{duty.subject.name}: {duty.requirement.name}",
    reason: duty.requirement.reason,
    details,
  }
}

pub spec fn is_about(item: Item, subject: Subject, requirement: Requirement) -> Bool {
  item.headline == "{subject.name}: {requirement.name}" and item.reason == requirement.reason
}

// It's worded as if they were listed, but it's owed only if they turn out to be aboard.
pub fn explain_unlisted(duty: Duty, rules: Rules, boat: Boat) -> Item {
  claim is_about_unlisted(result, duty.subject, duty.requirement)

  headline = "{duty.subject.name} (if aboard): {duty.requirement.name}"
  Item { ..explain(duty, rules, boat), part: :pending, headline }
}

pub spec fn is_about_unlisted(item: Item, subject: Subject, requirement: Requirement) -> Bool {
  item.part == :pending
    and item.headline == "{subject.name} (if aboard): {requirement.name}"
    and item.reason == requirement.reason
}

// For a duty that's open.
pub fn part_for(duty: Duty, boat: Boat) -> Part {
  if duty.applies == :unknown or duty.is_met == :unknown { return :pending }
  has_every_paper = duty.requirement.alternatives.any(needs => {
    needs.all(need => offered(demand(need, duty.subject, boat), duty, boat).size > 0)
  })

  if has_every_paper { :out_of_date } else { :missing }
}

pub fn offered(wanted: Demand, duty: Duty, boat: Boat) -> List<Paper> {
  boat.papers.filter(paper => paper.is_offered_for(duty.subject.identity, wanted))
}

// Quotes the answers that called for the requirement, or else says which answers would.
fn grounds(duty: Duty, rules: Rules, boat: Boat) -> List<Text> {
  triggers = duty.requirement.triggers
  if triggers.first_where(trigger => fires(trigger, duty.subject, boat) == :yes) is some(fired) {
    return fired.map(clause => "You told us: {evidence(clause, duty.subject, rules, boat)}")
  }

  open = triggers.filter(trigger => fires(trigger, duty.subject, boat) == :unknown)
  ways = open.map(trigger => trigger.map(clause => wording(clause, duty.subject)).join(" and "))
  ["Only if: {ways.join("; or if ")}"]
}

fn evidence(clause: Clause, subject: Subject, rules: Rules, boat: Boat) -> Text {
  witnesses = candidates(clause, subject, boat)
  witness = witnesses.first_where(each => passes_all(clause.conditions, each, boat) == :yes)
    else panic("a clause that holds, holds of someone")
  quotes = Set.of(clause.conditions.map(condition => condition.question)).map(question => {
    answer = witness.answers.first_where(
      each => each.question == question and each.value is not none
    ) else panic("a condition that holds has an answer")
    "{rules.question(question).name} is {answer.typed} ({answer.place})"
  })

  if witness.identity == subject.identity {
    quotes.join(", ")
  } else {
    "for {witness.name}, {quotes.join(", ")}"
  }
}

fn wording(clause: Clause, subject: Subject) -> Text {
  text = clause.conditions.map(condition => condition.text).join(" and ")
  if clause.about == subject.identity.kind or clause.about == :vessel {
    text
  } else {
    "for some {clause.about.name}, {text}"
  }
}

fn need_lines(lead: Str, need: Need, duty: Duty, rules: Rules, boat: Boat) -> List<Text> {
  wanted = demand(need, duty.subject, boat)
  papers = offered(wanted, duty, boat)
  var line = "{lead}: {rules.document(need.document).name}"
  for index, term in need.terms {
    limit = wanted.limits[index]

    // This one goes without saying, until a paper falls foul of it.
    if term.term == :not_lapsed and papers.all(paper => paper.dates.meets(limit) == :yes) {
      continue
    }

    line.add("{term.words} {term.date.text}")
    days = limit.days.map(day => day_text(day)).join(" or ")
    if not days.is_empty() and days != term.date.text { line.add(" ({days})") }
  }

  holder = duty.subject.identity
  if papers.first_where(paper => paper.counts(holder, wanted) == :yes) is some(good) {
    return ["{line} - already received, in {good.place}"]
  }

  if is_renewed(papers, holder, wanted) == :yes {
    return ["{line} - already received, in {first_to_start(papers, wanted).place}, and renewed"]
  }

  var lines: List<Text> = [line]
  is_held_up = wait_only_for_names(papers, wanted)
  for role in roles(papers, wanted) {
    paper = role.form
    would_help = is_held_up and paper.dates.are_settled() and role.may_help_others()
    if paper.rests_on_slip and (would_help or role.alone == :yes) {
      lines.push("  The one in {paper.place} can't count until the names agree.")
      continue
    }

    faults = Set.of(wanted.limits.filter_map(limit => fault(paper.dates, limit))).keys()
    is_unsettled_renewal = role.may_renew and not paper.dates.are_settled()
    verdict = if faults.is_empty() or is_unsettled_renewal {
      "can't be checked until the dates are settled"
    } else {
      faults.join(" and ")
    }

    lines.push("  The one in {paper.place} {verdict}.")
  }

  lines
}

// Returns the date that rules a paper out, if one does.
fn fault(dates: Dates, limit: Limit) -> Text? {
  if dates.meets(limit) != :no { return none }
  if limit.term is :issued(_) { return when_issued(dates) }
  if dates.expires is :on(last) and limit.days.any(day => last < day) {
    return "expires on {day_text(last)}"
  }

  // So it starts too late. If it's backdated, that's down to its day of issue.
  if not is_backdated(dates) { return "isn't valid until {day_text(dates.period().first)}" }
  if dates.issued is :disputed(_) { return "starts too late, whenever it was issued" }
  when_issued(dates)
}

fn when_issued(dates: Dates) -> Text {
  :on(issued) = dates.issued else panic("only a known date rules one out")
  "was issued on {day_text(issued)}"
}

// It gives a day of issue that's after each "valid from" that it has.
fn is_backdated(dates: Dates) -> Bool {
  latest_of(dates.issued) is some(issued)
    and latest_of(dates.starts) is some(starts)
    and starts < issued
}

fn latest_of(start: Start) -> Day? {
  match start {
    :not_given => none
    :on(day) | :disputed(day) => day
  }
}
