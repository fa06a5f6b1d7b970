// Reads an office's requirements. It refuses all that it doesn't understand, since a rule that was
// skipped or could never apply would let boats through.
import ./fields { Field, key_of, split_commas }
import ./papers { Kind }
import ./read_phrases { read_bound, read_need, read_trigger }
import ./rules { DateField, Document, Question, Requirement, Rules, arrival }
import ./sections { Heading, Mistake, Section, mistake, read_sections }
import ./values { Format }

pub fn read_rules(text: Str) -> Rules {
  sections = read_sections(text)
  [office] = named(sections, :office)
    else fail Mistake { line: none, message: `there has to be one "office:" line` }

  var rules = Rules { office: office.head.value }
  questions = named(sections, :question)
  documents = named(sections, :document)
  for section in questions {
    rules.questions[key_of(section.head.value)] = read_question(section)
  }

  for section in questions {
    key = key_of(section.head.value)
    bounds = section.all("must be").map(field => read_bound(rules, key, field))
    rules.questions[key].bounds = bounds
  }

  for section in documents {
    document = read_document(rules, section)
    rules.documents[key_of(document.name)] = document
  }

  for section in documents {
    for kind in rules.document(key_of(section.head.value)).names {
      check_is_listed(rules, kind, section.head)
    }
  }

  for section in questions { check_can_be_answered(rules, section.head) }
  if rules.questions.get(arrival) is not some(Question { about: :vessel, format: :date, .. }) {
    message = `there has to be a question called "arrival", which is a date about the vessel`
    fail Mistake { line: none, message }
  }

  rules.requirements =
    named(sections, :requirement).map(section => read_requirement(rules, section))
  if rules.requirements.is_empty() { fail Mistake { line: none, message: "nothing is required" } }

  rules
}

// Returns the sections with this heading, which have to have different names.
fn named(sections: [Section], heading: Heading) -> List<Section> {
  found = sections.filter(section => section.heading == heading)
  var keys = Set<Text>()
  for section in found {
    if not keys.add(key_of(section.head.value)) {
      fail mistake(section.head, "there's already a {heading.name} with this name")
    }
  }

  found
}

fn read_question(section: Section) -> Question {
  name = section.head.value
  check_label_is_free(key_of(name), section.head)
  about_field = section.required("about")
  about = read_kind(about_field.value, about_field)
  format = read_format(section.required("answer"))

  var counts: Kind? = none
  if section.optional("counts") is some(field) {
    counts = read_kind(field.value, field)
    if about != :vessel or format is not (:number | :yes_or_no) or counts == :vessel {
      fail mistake(field, "a head count is a number, or yes or no, of what a vessel carries")
    }
  }

  Question { name, about, format, wording: section.required("ask").value, counts }
}

fn read_format(field: Field) -> Format {
  key = key_of(field.value)
  if Kind.from_name(key) is some(kind) and kind != :vessel { return :name(kind) }
  if field.value.first_bytes(7).equals_no_case_ascii("one of ") {
    choices = split_commas(field.value[7..])
    if choices.size < 2 {
      fail mistake(field, "give two or more choices, with commas between")
    }

    return :choice(choices)
  }

  match key {
    "yes or no" => :yes_or_no
    "number" => :number
    "date" => :date
    "text" => :text
    else => fail mistake(
      field,
      `an answer is "yes or no", "one of A, B", number, date, text, person, animal, port or cargo`,
    )
  }
}

fn read_document(rules: Rules, section: Section) -> Document {
  if section.head.value.contains(",") { fail mistake(section.head, "a name can't have a comma") }
  names_field = section.required("names")
  names = split_commas(names_field.value).map(name => read_kind(name, names_field))
  if names.is_empty() or not names.all(kind => kind.owes_papers) {
    fail mistake(names_field, "a document names a vessel, a person or an animal")
  }

  is_shared = section.optional("shared") is some(field) and read_yes_or_no(field)
  is_renewable = section.optional("renewable") is some(field) and read_yes_or_no(field)
  var document = Document {
    name: section.head.value,
    names,
    is_shared,
    is_renewable,
    lists: [],
    asks: [],
    ignores: [],
  }

  for (key, field) in items(section, "lists") {
    kind = read_kind(key, field)
    if document.mentions(kind) or not names.has(:vessel) {
      fail mistake(field, "a list has to name the vessel, and can't name what it lists")
    }

    if rules.list_of(kind) is some(other) {
      fail mistake(field, "the {other} already lists {kind.plural}")
    }

    document.lists.push(kind)
  }

  for (key, field) in items(section, "asks") {
    question = rules.questions.get(key) else fail mistake(field, "there's no question \"{key}\"")
    if not document.mentions(question.about) {
      fail mistake(field, "\"{key}\" is about {question.about.one}, and this document has none")
    }

    document.asks.push_unique(key)
  }

  for (key, field) in items(section, "ignores") {
    check_label_is_free(key, field)
    if rules.questions.has(key) { fail mistake(field, "a question can't be ignored") }
    document.ignores.push(key)
  }

  document
}

fn read_requirement(rules: Rules, section: Section) -> Requirement {
  about_field = section.required("for")
  about = read_kind(about_field.value, about_field)
  alternatives =
    section.groups("send").map(group => group.map(field => read_need(rules, about, field)))
  if alternatives.is_empty() {
    fail mistake(section.head, `this requirement has no "send:" line`)
  }

  var triggers = section.groups("when").map(group => read_trigger(rules, group))
  if triggers.is_empty() { triggers.push([]) }
  Requirement {
    name: section.head.value,
    about,
    reason: section.required("reason").value,
    triggers,
    alternatives,
  }
}

// Returns the key of each item in the lines with this label, and the line that it's in.
fn items(section: Section, label: Str) -> List<(Text, Field)> {
  section.all(label).flat_map(field => split_commas(field.value).map(item => (key_of(item), field)))
}

fn read_kind(typed: Str, field: Field) -> Kind {
  Kind.from_name(key_of(typed))
    else fail mistake(field, "\"{typed}\" isn't vessel, person, animal, port or cargo")
}

fn read_yes_or_no(field: Field) -> Bool {
  match key_of(field.value) {
    "yes" => true
    "no" => false
    else => fail mistake(field, "\"{field.label}\" can only be yes or no")
  }
}

fn check_label_is_free(key: Str, field: Field) {
  is_taken = key is "form" | "note"
    or Kind.from_name(key) is not none
    or DateField.all.any(date => date.label == key)
  if is_taken or key.contains(":") or key.starts_with("#") {
    fail mistake(field, "\"{key}\" can't be a label on a form, where it means something else")
  }
}

fn check_is_listed(rules: Rules, kind: Kind, field: Field) {
  if kind != :vessel and rules.list_of(kind) is none {
    fail mistake(field, "no document has \"lists: {kind.name}\"")
  }
}

fn check_can_be_answered(rules: Rules, head: Field) {
  key = key_of(head.value)
  if rules.documents_asking(key).is_empty() { fail mistake(head, "no document asks this question") }

  question = rules.question(key)
  if question.counts is some(kind) { check_is_listed(rules, kind, head) }
  if question.format is :name(kind) { check_is_listed(rules, kind, head) }
}
