// Decides from the skipper's answers whether a requirement applies.
import ./boat { Boat, Subject }
import ./forms { values_of }
import ./rules { Clause, Requirement, Condition }
import ./truth { Truth, all_of, any_of, unanimous }
import ./values { Value }

pub fn applies(requirement: Requirement, subject: Subject, boat: Boat) -> Truth {
  claim if result == :no { is_waived(requirement, subject, boat) }

  is_called_for = any_of(requirement.triggers.map(trigger => fires(trigger, subject, boat)))

  // There may turn out to be nobody behind a stand-in.
  if subject.is_stand_in and is_called_for == :yes { :unknown } else { is_called_for }
}

pub fn fires(trigger: [Clause], subject: Subject, boat: Boat) -> Truth {
  claim if result == :no {
    any clause in trigger { is_ruled_out(clause, subject, boat) }
  }

  all_of(trigger.map(clause => holds(clause, subject, boat)))
}

pub fn holds(clause: Clause, subject: Subject, boat: Boat) -> Truth {
  claim if result == :no { is_ruled_out(clause, subject, boat) }

  any_of(candidates(clause, subject, boat).map(each => passes_all(clause.conditions, each, boat)))
}

// A clause about the subject's own kind is about the subject. Any other can be met by anyone.
pub fn candidates(clause: Clause, subject: Subject, boat: Boat) -> List<Subject> {
  if clause.about == subject.identity.kind { return [subject] }
  boat.subjects.filter(each => each.identity.kind == clause.about)
}

pub fn passes_all(conditions: [Condition], subject: Subject, boat: Boat) -> Truth {
  claim if result == :no { has_answered_one(conditions, subject) }

  all_of(conditions.map(condition => passes(condition, subject, boat)))
}

pub fn passes(condition: Condition, subject: Subject, boat: Boat) -> Truth {
  claim if result != :unknown { has_answered(condition, subject) }

  values = values_of(subject.answers, condition.question)
  unanimous(values.map(value => value_passes(condition, value, subject, boat)))
}

fn value_passes(condition: Condition, value: Value, subject: Subject, boat: Boat) -> Truth {
  match (condition.check, value) {
    (:among(words), :word(word)) => Truth.of(words.has(word))
    (:outside(words), :word(word)) => Truth.of(not words.has(word))
    (:amount(order, limit), :number(amount)) => Truth.of(order.holds(amount.units, limit.units))
    (:date(order, date), :date(day)) => {
      unanimous(boat.days(date, subject).map(limit => Truth.of(order.holds(day, limit))))
    }
    else => panic("a condition suits its question's kind of answer")
  }
}

// Nothing is waived by silence: each way that it could apply is ruled out by an actual answer.
pub spec fn is_waived(requirement: Requirement, subject: Subject, boat: Boat) -> Bool {
  every trigger in requirement.triggers {
    any clause in trigger { is_ruled_out(clause, subject, boat) }
  }
}

spec fn is_ruled_out(clause: Clause, subject: Subject, boat: Boat) -> Bool {
  if clause.about == subject.identity.kind { return has_answered_one(clause.conditions, subject) }
  every each in boat.subjects {
    if each.identity.kind == clause.about { has_answered_one(clause.conditions, each) }
  }
}

spec fn has_answered_one(conditions: [Condition], subject: Subject) -> Bool {
  any condition in conditions { has_answered(condition, subject) }
}

spec fn has_answered(condition: Condition, subject: Subject) -> Bool {
  any answer in subject.answers {
    answer.question == condition.question and answer.value is not none
  }
}
