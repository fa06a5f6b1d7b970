// Works out the boat's full list: each requirement, for each one that it's about.
import ./boat { Boat, are_days_of }
import ./conditions { applies, is_waived }
import ./papers { Demand, Limit, has_all, is_satisfied }
import ./rules { Need, Requirement }
import ./subjects { Subject }
import ./truth { Truth }

pub data Duty { requirement: Requirement, subject: Subject, applies: Truth, is_met: Truth }

// Only a definite no waives a requirement, and only a definite yes meets it.
pub fn Duty.is_open(self) -> Bool { @applies != :no and @is_met != :yes }

pub fn list_duties(subjects: [Subject], requirements: [Requirement], boat: Boat) -> List<Duty> {
  // Whatever else is owed, the list has each requirement for everyone whom it's for.
  claim every subject in subjects { covers(result, subject, requirements) }
  claim every duty in result {
    is_judged(duty, boat) and subjects.has(duty.subject) and requirements.has(duty.requirement)
  }

  subjects.flat_map(subject => duties_of(subject, requirements, boat))
}

fn duties_of(subject: Subject, requirements: [Requirement], boat: Boat) -> List<Duty> {
  claim covers(result, subject, requirements)
  claim every duty in result {
    is_judged(duty, boat) and duty.subject == subject and requirements.has(duty.requirement)
  }

  requirements
    .filter(requirement => requirement.about == subject.identity.kind)
    .map(requirement => judge(requirement, subject, boat))
}

fn judge(requirement: Requirement, subject: Subject, boat: Boat) -> Duty {
  proved require requirement.about == subject.identity.kind

  claim result.requirement == requirement and result.subject == subject
  claim is_judged(result, boat)

  is_met = is_satisfied(boat.papers, subject.identity, demands(requirement, subject, boat))
  Duty { requirement, subject, applies: applies(requirement, subject, boat), is_met }
}

fn demands(requirement: Requirement, subject: Subject, boat: Boat) -> List<List<Demand>> {
  // The other claims take the required documents and dates from here, so none may be lost.
  claim result.size == requirement.alternatives.size
  claim every choice, needs in requirement.alternatives {
    result[choice].size == needs.size
      and every at, need in needs { is_demand_for(result[choice][at], need, subject, boat) }
  }

  requirement.alternatives.map(needs => needs.map(need => demand(need, subject, boat)))
}

// Fills in this boat's dates. The limits are in the order of the need's terms.
pub fn demand(need: Need, subject: Subject, boat: Boat) -> Demand {
  claim is_demand_for(result, need, subject, boat)

  limits = need.terms.map(each => Limit { term: each.term, days: boat.days(each.date, subject) })
  Demand { document: need.document, limits, is_renewable: need.is_renewable }
}

pub spec fn covers(duties: [Duty], subject: Subject, requirements: [Requirement]) -> Bool {
  every requirement in requirements {
    if requirement.about == subject.identity.kind {
      any duty in duties { duty.subject == subject and duty.requirement == requirement }
    }
  }
}

pub spec fn is_judged(duty: Duty, boat: Boat) -> Bool {
  duty.requirement.about == duty.subject.identity.kind
    and (duty.applies == :no) == is_waived(duty.requirement, duty.subject, boat)
    and (duty.is_met == :yes) == has_an_alternative(duty.subject, duty.requirement, boat)
}

spec fn has_an_alternative(subject: Subject, requirement: Requirement, boat: Boat) -> Bool {
  opaque
  any alternative in demands(requirement, subject, boat) {
    has_all(boat.papers, subject.identity, alternative)
  }
}

spec fn is_demand_for(wanted: Demand, need: Need, subject: Subject, boat: Boat) -> Bool {
  wanted.document == need.document
    and wanted.is_renewable == need.is_renewable
    and wanted.limits.size == need.terms.size
    and every at, each in need.terms {
      wanted.limits[at].term == each.term
        and are_days_of(wanted.limits[at].days, each.date, subject, boat)
    }
}

// The requirement is for another kind, or actual answers rule it out, or one alternative is whole.
pub spec fn owes_nothing(subject: Subject, requirement: Requirement, boat: Boat) -> Bool {
  requirement.about != subject.identity.kind
    or is_waived(requirement, subject, boat)
    or has_an_alternative(subject, requirement, boat)
}
