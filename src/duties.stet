// Works out the boat's full list: each requirement, for each one that it's about.
import ./boat { Boat, Subject }
import ./conditions { applies }
import ./papers { Demand, Limit, is_satisfied }
import ./rules { Need, Requirement }
import ./truth { Truth }

pub data Duty { requirement: Requirement, subject: Subject, applies: Truth, is_met: Truth }

// Only a definite no waives a requirement, and only a definite yes meets it.
pub fn Duty.is_open(self) -> Bool { @applies != :no and @is_met != :yes }

pub fn list_duties(requirements: [Requirement], boat: Boat) -> List<Duty> {
  var duties = List<Duty>()
  for subject in boat.subjects {
    for requirement in requirements {
      if requirement.about == subject.identity.kind {
        duties.push(judge(requirement, subject, boat))
      }
    }
  }

  duties
}

fn judge(requirement: Requirement, subject: Subject, boat: Boat) -> Duty {
  is_met = is_satisfied(boat.papers, subject.identity, demands(requirement, subject, boat))
  Duty { requirement, subject, applies: applies(requirement, subject, boat), is_met }
}

fn demands(requirement: Requirement, subject: Subject, boat: Boat) -> List<List<Demand>> {
  requirement.alternatives.map(needs => needs.map(need => demand(need, subject, boat)))
}

// Fills in this boat's dates. The limits are in the order of the need's terms.
pub fn demand(need: Need, subject: Subject, boat: Boat) -> Demand {
  limits = need.terms.map(each => Limit { term: each.term, days: boat.days(each.date, subject) })
  Demand { document: need.document, limits }
}
