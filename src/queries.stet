// Words one question for the reply, once all that's wrong with its answers is known.
import ./forms { Answer, Form }
import ./reply { Item, Reason, Topic }
import ./rules { Rules }
import ./values { Format, two_readings }

pub data Query { headline: Text, reason: Reason, faults: List<Fault> = [] }

// One place where a form fails to give an answer. `document` is that form's.
pub data Fault { document: Text, remark: Text }

pub fn left_out(form: Form, rules: Rules) -> Fault {
  remark = "The {rules.document(form.document).name} in {form.place} leaves it out."
  Fault { document: form.document, remark }
}

// For a line of the form that gives no clear answer.
pub fn unclear(line: Answer, form: Form, format: Format) -> Fault {
  remark = if line.typed.is_empty() {
    "It's blank in {line.place}."
  } else if format == :number and two_readings(line.typed) is some(readings) {
    "\"{line.typed}\", in {line.place}, could be read two ways. Write {readings}."
  } else {
    "\"{line.typed}\", in {line.place}, isn't such an answer."
  }

  Fault { document: form.document, remark }
}

pub fn write_question(topic: Topic, query: Query, rules: Rules) -> Item {
  claim result.part == :question and result.topic == topic

  // A form that has a name twice leaves its answer out twice, which needn't be said twice running.
  var remarks = query.faults.map(fault => fault.remark)
  remarks.dedup()
  details = [how_to_answer(topic, query.faults, rules)] + remarks
  Item { part: :question, topic, headline: query.headline, reason: query.reason, details }
}

fn how_to_answer(topic: Topic, faults: [Fault], rules: Rules) -> Text {
  match topic {
    :answer(_, key) => {
      question = rules.question(key)
      documents = where_to_answer(key, faults, rules)
      "On the {documents}, answer \"{question.name}:\" with {question.format.hint()}."
    }
    :date(_, field) => {
      or_never = if field == :expires { ", or with \"never\"" } else { "" }
      "Answer \"{field.label}:\" with {Format.date.hint()}{or_never}."
    }
    :name(_, kind) => "Answer \"{kind.name}:\" with the name."
    :list(kind) => {
      or_none = if kind == :person { "" } else { ", or write \"{kind.name}: none\"" }
      "On the {rules.list_name(kind)}, give each its own \"{kind.name}:\" line{or_none}."
    }
    else => panic("a question is about an answer, a date, a name or a list")
  }
}

// Once a form is at fault, an answer on another won't do. Each one at fault has to give it.
fn where_to_answer(key: Str, faults: [Fault], rules: Rules) -> Text {
  if faults.is_empty() { return rules.documents_asking(key).join(" or the ") }
  rules.documents
    .filter_map((each, document) => {
      if faults.any(fault => fault.document == each) { document.name[..] } else { none }
    })
    .join(" and the ")
}
