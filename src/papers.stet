// Decides whether the papers in hand satisfy a requirement.
import ./periods { Period, earliest, latest }
import ./renewals { has_renewals, is_renewed, more_forms_still_renew }
import ./truth { Truth, all_of, any_of, unanimous }

// A date, as a count of days since 1970-01-01.
pub type Day = Int

pub table Kind | one: Str           | plural: Str | owes_papers: Bool {
  vessel       | "a vessel"         | "vessels"   | true
  person       | "a person"         | "people"    | true
  animal       | "an animal"        | "animals"   | true
  port         | "a port"           | "ports"     | false
  cargo        | "a piece of cargo" | "cargo"     | false
}

// Who or what a paper is about. A dog and a person with the same name are different.
pub data Identity { kind: Kind, key: Text }

// What a form says of its day of issue, or of the day that it's valid from. Nothing is judged by a
// date that's given two ways, but the latest of them can explain why a paper is too late.
pub type Start = not_given | on(Day) | disputed(latest: Day)

pub type Expiry = not_given | on(Day) | lifelong | disputed

// The dates that a form states.
pub data Dates {
  issued: Start = :not_given,
  starts: Start = :not_given,  // For one that comes into force after it's issued.
  expires: Expiry = :not_given,
  has_blank: Bool = false,  // A line is blank or unreadable, even if another gives that date.
}

pub data Paper {
  document: Text,
  holder: Identity,
  dates: Dates,
  place: Text,
  rests_on_slip: Bool = false,  // It's the holder's only because a slip was corrected.
}

pub table Order | for_numbers: Str | for_dates: Str {
  less          | "under"          | "before"
  at_most       | "at most"        | "on or before"
  at_least      | "at least"       | "on or after"
  more          | "over"           | "after"
}

pub table Order.holds(self, left: Int, right: Int) -> Bool {
  :less     | _ | _ => left < right
  :at_most  | _ | _ => left <= right
  :at_least | _ | _ => left >= right
  :more     | _ | _ => left > right
}

pub type Term =
  | valid       // The paper has to show that it's in force on the day.
  | valid_from  // The same, on the day that starts a span, whose end is `valid`.
  | not_lapsed  // It needs no dates, but those that it has mustn't rule the day out.
  | issued(Order)

// `days` has each day that the forms could mean: none if they don't say, several if they disagree.
pub data Limit { term: Term, days: List<Day> }

pub data Demand { document: Text, limits: List<Limit>, is_renewable: Bool = false }

pub fn Expiry.is_known(self) -> Bool { self is :on(_) | :lifelong }

// A paper can be backdated, but it isn't in force until it's issued.
pub fn Dates.first_day(self) -> Day? {
  match (@issued, @starts) {
    (:on(issued), :on(starts)) => max(issued, starts)
    (:on(day), _) | (_, :on(day)) => day
    else => none
  }
}

// The days that they don't rule out.
pub fn Dates.period(self) -> Period {
  last: Day = if @expires is :on(day) { day } else { latest }
  Period { first: @first_day() else earliest, last }
}

fn Dates.are_clear(self) -> Bool {
  not @has_blank
    and @issued is not :disputed(_)
    and @starts is not :disputed(_)
    and @expires != :disputed
}

fn Dates.have_both_ends(self) -> Bool { @first_day() is not none and @expires.is_known() }

pub fn Dates.are_settled(self) -> Bool { @are_clear() and @have_both_ends() }

pub fn Dates.meets(self, limit: Limit) -> Truth {
  period = @period()
  match limit.term {
    :valid | :valid_from => {
      if_in_period: Truth = if @have_both_ends() { :yes } else { :unknown }
      unanimous(limit.days.map(day => if period.has(day) { if_in_period } else { :no }))
    }
    :not_lapsed => {
      if @first_day() is none and not @expires.is_known() { return :yes }
      unanimous(limit.days.map(day => Truth.of(period.has(day))))
    }
    :issued(order) => {
      :on(issued) = @issued else return :unknown
      unanimous(limit.days.map(day => Truth.of(order.holds(issued, day))))
    }
  }
}

pub fn Dates.suit(self, demand: Demand) -> Truth {
  is_in_date = all_of(demand.limits.map(limit => @meets(limit)))
  if is_in_date == :yes and not @are_clear() { :unknown } else { is_in_date }
}

pub fn Paper.is_offered_for(self, holder: Identity, demand: Demand) -> Bool {
  @holder == holder and @document == demand.document
}

pub fn Paper.counts(self, holder: Identity, demand: Demand) -> Truth {
  claim (result == :yes) == is_good(self, holder, demand)

  // Nobody gets by on a paper that won't exist yet on a day when it has to be in force.
  claim if result == :yes and @dates.issued is :on(issued) {
    every limit in demand.limits {
      limit.term is :issued(_) or every day in limit.days { issued <= day }
    }
  }

  if not @is_offered_for(holder, demand) { return :no }
  verdict = @dates.suit(demand)
  if verdict == :yes and @rests_on_slip { :unknown } else { verdict }
}

pub fn is_supplied(papers: [Paper], holder: Identity, demand: Demand) -> Truth {
  claim (result == :yes) == has_document(papers, holder, demand)

  // Unless the office allows renewals, each paper stands or falls by itself.
  claim if not demand.is_renewable {
    (result == :yes) == (any paper in papers { paper.counts(holder, demand) == :yes })
      and (result == :no) == every paper in papers { paper.counts(holder, demand) == :no }
  }

  by_one = any_of(papers.map(paper => paper.counts(holder, demand)))
  any_of([by_one, is_renewed(papers, holder, demand)])
}

pub fn is_complete(papers: [Paper], holder: Identity, alternative: [Demand]) -> Truth {
  claim (result == :yes) == has_all(papers, holder, alternative)

  all_of(alternative.map(demand => is_supplied(papers, holder, demand)))
}

pub fn is_satisfied(papers: [Paper], holder: Identity, alternatives: [List<Demand>]) -> Truth {
  claim (result == :yes) == any alternative in alternatives { has_all(papers, holder, alternative) }

  any_of(alternatives.map(alternative => is_complete(papers, holder, alternative)))
}

// The rest of this file states the rules for the claims, and shares no function with the code.

pub spec fn has_all(papers: [Paper], holder: Identity, alternative: [Demand]) -> Bool {
  every demand in alternative { has_document(papers, holder, demand) }
}

spec fn has_document(papers: [Paper], holder: Identity, demand: Demand) -> Bool {
  (any paper in papers { is_good(paper, holder, demand) }) or has_renewals(papers, holder, demand)
}

spec fn is_good(paper: Paper, holder: Identity, demand: Demand) -> Bool {
  is_usable(paper, holder, demand)
    and every limit in demand.limits { is_within(paper.dates, limit) }
}

pub spec fn is_usable(paper: Paper, holder: Identity, demand: Demand) -> Bool {
  paper.holder == holder
    and not paper.rests_on_slip
    and paper.document == demand.document
    and not is_unclear(paper.dates)
}

pub spec fn is_unclear(dates: Dates) -> Bool {
  dates.has_blank
    or dates.issued is :disputed(_)
    or dates.starts is :disputed(_)
    or dates.expires is :disputed
}

pub spec fn is_within(dates: Dates, limit: Limit) -> Bool {
  (limit.term == :not_lapsed
      and dates.issued is not :on(_)
      and dates.starts is not :on(_)
      and dates.expires is not (:on(_) | :lifelong))
    or (limit.days.size > 0 and every day in limit.days { is_right_on(dates, limit.term, day) })
}

pub spec fn is_right_on(dates: Dates, term: Term, day: Day) -> Bool {
  match term {
    :valid | :valid_from => (dates.starts is :on(_) or dates.issued is :on(_))
      and dates.expires is :on(_) | :lifelong
      and not is_ruled_out(dates, day)
    :not_lapsed => not is_ruled_out(dates, day)
    :issued(:less) => dates.issued is :on(issued) and issued < day
    :issued(:at_most) => dates.issued is :on(issued) and issued <= day
    :issued(:at_least) => dates.issued is :on(issued) and issued >= day
    :issued(:more) => dates.issued is :on(issued) and issued > day
  }
}

spec fn is_ruled_out(dates: Dates, day: Day) -> Bool {
  (dates.starts is :on(first) and day < first)
    or (dates.issued is :on(issued) and day < issued)
    or (dates.expires is :on(last) and last < day)
}

// However its papers were accepted, nobody goes a day without one of their own between two days on
// which it has to be valid, even if the two ends of the stay are given backward.
pub proof fn leaves_no_gap(papers: [Paper], holder: Identity, demand: Demand, day: Day) {
  require is_supplied(papers, holder, demand) == :yes
  require any limit in demand.limits {
    limit.term is :valid | :valid_from and any earlier in limit.days { earlier <= day }
  }

  require any limit in demand.limits {
    limit.term is :valid | :valid_from and any later in limit.days { day <= later }
  }

  claim any paper in papers {
    paper.holder == holder
      and paper.document == demand.document
      and not is_ruled_out(paper.dates, day)
  }
}

// An office that makes a document renewable takes nothing from a boat that has it already.
pub proof fn renewing_does_no_harm(papers: [Paper], holder: Identity, demand: Demand) {
  require is_supplied(papers, holder, demand) == :yes

  claim is_supplied(papers, holder, Demand { ..demand, is_renewable: true }) == :yes
}

// A skipper never loses a satisfied requirement by sending one more paper, however bad it is.
pub proof fn more_papers_do_no_harm(
  fewer: [Paper],
  more: [Paper],
  holder: Identity,
  alternatives: [List<Demand>],
) {
  require every paper in fewer { more.has(paper) }
  require is_satisfied(fewer, holder, alternatives) == :yes

  claim is_satisfied(more, holder, alternatives) == :yes

  prove every demand: Demand {
    if has_renewals(fewer, holder, demand) { has_renewals(more, holder, demand) }
  } by {
    more_forms_still_renew(fewer, more, holder, demand)
  }
}
