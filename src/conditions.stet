// Decides from the skipper's answers whether a requirement applies.
import ./boat { Boat }
import ./forms { values_of }
import ./papers { Order }
import ./rules { Check, Clause, Condition, Requirement }
import ./subjects { Subject }
import ./truth { Truth, all_of, any_of, unanimous }
import ./values { Value }

pub fn applies(requirement: Requirement, subject: Subject, boat: Boat) -> Truth {
  claim (result == :no) == is_waived(requirement, subject, boat)

  is_called_for = any_of(requirement.triggers.map(trigger => fires(trigger, subject, boat)))

  // There may turn out to be nobody behind a stand-in.
  if subject.is_stand_in and is_called_for == :yes { :unknown } else { is_called_for }
}

pub fn fires(trigger: [Clause], subject: Subject, boat: Boat) -> Truth {
  claim (result == :no) == any clause in trigger { is_ruled_out(clause, subject, boat) }

  all_of(trigger.map(clause => holds(clause, subject, boat)))
}

pub fn holds(clause: Clause, subject: Subject, boat: Boat) -> Truth {
  claim (result == :no) == is_ruled_out(clause, subject, boat)

  any_of(candidates(clause, subject, boat).map(each => passes_all(clause.conditions, each, boat)))
}

// A clause about the subject's own kind is about the subject. Any other can be met by anyone.
pub fn candidates(clause: Clause, subject: Subject, boat: Boat) -> List<Subject> {
  if clause.about == subject.identity.kind { return [subject] }
  boat.subjects.filter(each => each.identity.kind == clause.about)
}

pub fn passes_all(conditions: [Condition], subject: Subject, boat: Boat) -> Truth {
  claim (result == :no) == fails_one(conditions, subject, boat)

  all_of(conditions.map(condition => passes(condition, subject, boat)))
}

pub fn passes(condition: Condition, subject: Subject, boat: Boat) -> Truth {
  claim (result == :no) == is_refuted(condition, subject, boat)

  values = values_of(subject.answers, condition.question)
  unanimous(values.map(value => value_passes(condition, value, subject, boat)))
}

fn value_passes(condition: Condition, value: Value, subject: Subject, boat: Boat) -> Truth {
  claim (result == :no) == goes_against(condition.check, value, subject, boat)

  match (condition.check, value) {
    (:among(words), :word(word)) => Truth.of(words.has(word))
    (:outside(words), :word(word)) => Truth.of(not words.has(word))
    (:amount(order, limit), :number(amount)) => Truth.of(order.holds(amount.units, limit.units))
    (:date(order, date), :date(day)) => {
      unanimous(boat.days(date, subject).map(limit => Truth.of(order.holds(day, limit))))
    }
    else => panic("a condition suits its question's kind of answer")
  }
}

// Nothing is waived by silence: each way that it could apply is ruled out by an actual answer.
pub spec fn is_waived(requirement: Requirement, subject: Subject, boat: Boat) -> Bool {
  opaque
  every trigger in requirement.triggers {
    any clause in trigger { is_ruled_out(clause, subject, boat) }
  }
}

spec fn is_ruled_out(clause: Clause, subject: Subject, boat: Boat) -> Bool {
  if clause.about == subject.identity.kind { return fails_one(clause.conditions, subject, boat) }
  every each in boat.subjects {
    if each.identity.kind == clause.about { fails_one(clause.conditions, each, boat) }
  }
}

spec fn fails_one(conditions: [Condition], subject: Subject, boat: Boat) -> Bool {
  any condition in conditions { is_refuted(condition, subject, boat) }
}

// There's a clear answer, and each clear answer goes against the condition.
pub spec fn is_refuted(condition: Condition, subject: Subject, boat: Boat) -> Bool {
  answers = subject.answers
  (any answer in answers {
    answer.question == condition.question and answer.value is not none
  })
    and every answer in answers {
      if answer.question == condition.question and answer.value is some(value) {
        goes_against(condition.check, value, subject, boat)
      }
    }
}

spec fn goes_against(check: Check, value: Value, subject: Subject, boat: Boat) -> Bool {
  match (check, value) {
    (:among(words), :word(word)) => not words.has(word)
    (:outside(words), :word(word)) => words.has(word)
    (:amount(order, limit), :number(amount)) => is_out_of_order(order, amount.units, limit.units)
    (:date(order, date), :date(day)) => boat.days(date, subject).size > 0
      and every limit in boat.days(date, subject) { is_out_of_order(order, day, limit) }
    else => false
  }
}

spec fn is_out_of_order(order: Order, left: Int, right: Int) -> Bool {
  match order {
    :less => left >= right
    :at_most => left > right
    :at_least => left < right
    :more => left <= right
  }
}
