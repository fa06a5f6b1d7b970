// Checks one packet against the office's requirements.
import ./boat { Boat, assemble, has_everyone, own_forms }
import ./compare { compare, raises_disagreements }
import ./duties { Duty, covers, list_duties, owes_nothing }
import ./explain { explain, explain_unlisted, is_about, is_about_unlisted }
import ./forms { Corrections, File, Form, no_corrections, read_forms }
import ./holders { are_held_as_typed, are_papers_of }
import ./questions { ask_questions, raises_awaited, raises_blanks }
import ./reply { Item }
import ./rules { Rules }
import ./slips { Slip, are_from, corrections_for, find_slips, is_raised_by, raise_slip }
import ./strangers { are_strangers_of }
import ./subjects { has_own_name }

// The papers are in order if there are no items.
pub data Review {
  typed_forms: List<Form>,
  slips: List<Slip>,
  forms: List<Form>,  // With the slips corrected.
  boat: Boat,
  duties: List<Duty>,
  duties_if_aboard: List<Duty>,  // What the unlisted would owe, or might.
  items: List<Item>,
}

pub fn review(rules: Rules, files: [File]) -> Review {
  // Every file is read, and neither a form nor what wasn't understood is dropped afterward.
  claim every file in files {
    any read_forms(_, read_file, raised, _) returned found {
      read_file == file
        and (every form in found { result.forms.has(form) })
        and every item in raised { result.items.has(item) }
    }
  }

  // A near name never makes a document count, and is never corrected without the skipper's knowing.
  claim are_held_as_typed(
    result.boat.papers,
    own_forms(result.typed_forms, result.boat.vessel.identity),
    rules,
  )

  claim every form in result.typed_forms {
    any read_forms(_, _, _, corrections) returned found {
      corrections.is_empty() and found.has(form)
    }
  }

  claim every read_forms(_, _, _, corrections) returned _ { are_from(corrections, result.slips) }

  claim every slip in result.slips {
    any item in result.items { is_raised_by(slip, item) }
  }

  claim if result.items.is_empty() {
    result.slips.is_empty() and result.forms == result.typed_forms
  }

  // The boat is the one that the forms describe.
  claim has_everyone(result.boat, own_forms(result.forms, result.boat.vessel.identity), rules)
  claim every subject in result.boat.subjects { has_own_name(subject) }
  claim are_strangers_of(
    result.boat.strangers,
    result.boat.subjects,
    own_forms(result.forms, result.boat.vessel.identity),
  )

  claim are_papers_of(
    result.boat.papers,
    own_forms(result.forms, result.boat.vessel.identity),
    rules,
  )

  claim raises_blanks(result.items, result.forms, result.boat, rules)
  claim raises_awaited(result.items, result.duties, result.boat)
  claim raises_disagreements(result.items, result.forms, result.boat, rules)

  // A boat that's cleared owes nothing.
  claim if result.items.is_empty() {
    every subject in result.boat.subjects {
      every requirement in rules.requirements { owes_nothing(subject, requirement, result.boat) }
    }
  }

  // One reply has them all: each requirement, for everyone aboard.
  claim every subject in result.boat.subjects {
    every requirement in rules.requirements {
      owes_nothing(subject, requirement, result.boat)
        or any item in result.items { is_about(item, subject, requirement) }
    }
  }

  claim every subject in result.boat.subjects { covers(result.duties, subject, rules.requirements) }
  claim every duty in result.duties {
    if duty.is_open() {
      any item in result.items { is_about(item, duty.subject, duty.requirement) }
    }
  }

  // The unlisted are told theirs too, and are asked what those wait for.
  claim every subject in result.boat.strangers.unlisted {
    every requirement in rules.requirements {
      owes_nothing(subject, requirement, result.boat) or any duty in result.duties_if_aboard {
        duty.subject == subject and duty.requirement == requirement and duty.is_open()
      }
    }
  }

  claim every duty in result.duties_if_aboard {
    any item in result.items { is_about_unlisted(item, duty.subject, duty.requirement) }
  }

  claim raises_awaited(result.items, result.duties_if_aboard, result.boat)

  // Nothing is demanded that's waived, or already met.
  claim every duty in result.duties {
    duty.is_open() == not owes_nothing(duty.subject, duty.requirement, result.boat)
  }

  var items = List<Item>()
  typed_forms = read_files(rules, files, edit items, no_corrections)
  slips = find_slips(rules, typed_forms)

  // A name can decide whether a line is understood, so the corrected packet is read afresh.
  var forms = copy typed_forms
  if not slips.is_empty() {
    items.clear()
    forms = read_files(rules, files, edit items, corrections_for(slips))
  }

  boat = assemble(rules, forms, typed_forms)
  duties = list_duties(boat.subjects, rules.requirements, boat)
  duties_if_aboard =
    list_duties(boat.strangers.unlisted, rules.requirements, boat).filter(duty => duty.is_open())
  items.append(slips.map(slip => raise_slip(slip)))
  items.append(compare(rules, forms, boat))
  items.append(ask_questions(rules, forms, boat, duties + duties_if_aboard))
  items.append(explain_open(duties, rules, boat))
  items.append(duties_if_aboard.map(duty => explain_unlisted(duty, rules, boat)))
  Review { typed_forms, slips, forms, boat, duties, duties_if_aboard, items }
}

fn read_files(
  rules: Rules,
  files: [File],
  edit items: List<Item>,
  corrections: Corrections,
) -> List<Form> {
  claim every file in files {
    any read_forms(_, read_file, raised, _) returned found {
      read_file == file
        and (every form in found { result.has(form) })
        and every item in raised { items.has(item) }
    }
  }

  claim every read_forms(_, _, _, used) returned _ { used == corrections }

  var forms = List<Form>()
  for file in files {
    forms.append(read_forms(rules, file, edit items, corrections))
  }

  forms
}

fn explain_open(duties: [Duty], rules: Rules, boat: Boat) -> List<Item> {
  claim every duty in duties {
    if duty.is_open() {
      any item in result { is_about(item, duty.subject, duty.requirement) }
    }
  }

  var items = List<Item>()
  for duty in duties {
    if duty.is_open() { items.push(explain(duty, rules, boat)) }
  }

  items
}
