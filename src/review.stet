// Checks one packet against the office's requirements.
import ./boat { Boat, assemble }
import ./compare { compare }
import ./duties { Duty, list_duties }
import ./explain { explain }
import ./forms { File, Form, read_forms }
import ./questions { ask_questions }
import ./reply { Item }
import ./rules { Rules }

// The papers are in order if there are no items.
pub data Review { boat: Boat, duties: List<Duty>, items: List<Item> }

pub fn review(rules: Rules, files: [File]) -> Review {
  var items = List<Item>(), forms = List<Form>()
  for file in files { forms.append(read_forms(rules, file, edit items)) }

  boat = assemble(rules, forms)
  duties = list_duties(rules.requirements, boat)
  items.append(compare(rules, forms, boat))
  items.append(ask_questions(rules, forms, boat, duties))
  items.append(duties.filter(duty => duty.is_open()).map(duty => explain(duty, rules, boat)))
  Review { boat, duties, items }
}
