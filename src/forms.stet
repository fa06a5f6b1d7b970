// Reads a skipper's files as forms. Whatever can't be read becomes an item in the reply, and the
// rest is still checked.
import ./fields { Field, Line, is_blank, key_of, read_lines }
import ./papers { Dates, Expiry, Identity, Kind, Start, is_unclear }
import ./reply { Item }
import ./rules { DateField, Rules, arrival }
import ./values { Format, Value }

// `text` is none if it isn't a file of plain text.
pub data File { name: Text, text: Text? }

// `value` is none if what was typed is blank or unclear.
pub data Answer { question: Text, typed: Text, value: Value?, place: Text }

// What one form says about one vessel, person, animal, port or piece of cargo.
pub data Entry { kind: Kind, name: Text, place: Text, line: Int, answers: List<Answer> = [] }

pub data Form {
  document: Text,
  place: Text,
  entries: List<Entry> = [],         // If the document names the vessel, that's the first.
  denials: List<(Kind, Text)> = [],  // The kind and place of each line such as "animal: none".
  date_lines: List<Answer> = [],
  vessel_repeats: List<Entry> = [],  // Each later line that names the same vessel, with no answers.
}

pub fn Entry.is_named(self) -> Bool { not @name.is_empty() }

// A boat can call at a port twice, or carry two lots with one name, so those go by where they are.
pub fn Entry.identity(self) -> Identity {
  // The claims about whose a paper or an answer is all rest on this.
  claim result.kind == @kind
  claim result.key == if @kind is :port | :cargo { @place } else { key_of(@name) }

  Identity { kind: @kind, key: if @kind.owes_papers { key_of(@name) } else { @place } }
}

pub fn Form.vessel(self) -> read Entry? {
  first = try @entries.first()
  if first.kind == :vessel { first } else { none }
}

// Returns the entries of this kind whose names aren't blank.
pub fn Form.named(self, kind: Kind) -> List<Entry> {
  @entries.filter(entry => entry.kind == kind and entry.is_named())
}

// Returns an entry for each line that gives a name, in the order of those lines.
pub fn Form.name_lines(self) -> List<read Entry> {
  var lines = List<read Entry>()
  for entry in @entries {
    if entry.is_named() { lines.push(entry) }
  }

  for entry in @vessel_repeats { lines.push(entry) }
  lines.sort_by(entry => entry.line)
  lines
}

// Returns the different clear answers to this question.
pub fn values_of(answers: [Answer], question: Str) -> List<Value> {
  claim every value in result {
    any answer in answers { answer.question == question and answer.value == value }
  }

  claim every answer in answers {
    if answer.question == question and answer.value is some(value) { result.has(value) }
  }

  Set.of(answers.filter(answer => answer.question == question).filter_map(answer => answer.value))
    .keys()
}

pub fn Form.dates(self) -> Dates {
  claim states(self, result)

  // A date that's in dispute isn't asked for, so it has to be one that's raised as inconsistent.
  claim every field: DateField {
    is_disputed(result, field) == differ(@date_lines, field.label)
  }

  Dates {
    issued: @start(:issued),
    starts: @start(:starts),
    expires: @expiry(),
    has_blank: @date_lines.any(line => line.value is none),
  }
}

fn Form.start(self, field: DateField) -> Start {
  days = values_of(@date_lines, field.label).map(value => value.day())
  latest = days.max() else return :not_given
  if days.size == 1 { :on(latest) } else { :disputed(latest) }
}

fn Form.expiry(self) -> Expiry {
  match values_of(@date_lines, DateField.expires.label) {
    [] => :not_given
    [:word("never")] => :lifelong
    [value] => :on(value.day())
    else => :disputed
  }
}

// The name to read at each of these places, instead of the one that was typed there.
pub type Corrections = Map<Text, Text>

pub const no_corrections: Corrections = Map()

pub fn read_forms(
  rules: Rules,
  file: File,
  edit items: List<Item>,
  corrections: Corrections,
) -> List<Form> {
  text = file.text else {
    items.push(not_understood(file.name, "It isn't a file of plain text, in UTF-8."))
    return []
  }

  var lines = read_lines(text)
  correct_names(edit lines, file.name, corrections)

  var starts = List<Int>()
  for index, line in lines {
    if line is :field(Field { label: "form", .. }) { starts.push(index) }
  }

  if starts.first() != 0 {
    example = "form: {rules.documents_asking(arrival)[0]}"
    items.push(not_understood(file.name, "It doesn't begin with a line such as \"{example}\"."))
  }

  var forms = List<Form>()
  for index, start in starts {
    :field(head) = lines[start] else panic("a form starts at a field")
    body = lines[start + 1..(starts.get(index + 1) else lines.size)]
    if read_form(rules, file.name, head, body, edit items) is some(form) { forms.push(form) }
  }

  forms
}

fn place_of(file: Str, line: Int) -> Text { "{file}:{line}" }

fn correct_names(edit lines: List<Line>, file: Str, corrections: Corrections) {
  if corrections.is_empty() { return }
  for edit line in lines {
    if edit line is :field(field)
        and Kind.from_name(field.label) is not none
        and corrections.get(place_of(file, field.line)) is some(name) {
      field.value = name
    }
  }
}

fn not_understood(headline: Str, reason: Str) -> Item {
  Item { part: :unreadable, headline, reason }
}

fn read_form(rules: Rules, file: Str, head: Field, body: [Line], edit items: List<Item>) -> Form? {
  var form = Form { document: key_of(head.value), place: place_of(file, head.line) }
  document = rules.documents.get(form.document) else {
    known = rules.documents.map((_, each) => each.name).join(", ")
    reason = "The office has no such form, so it wasn't read. It has: {known}."
    items.push(not_understood("{form.place}: form \"{head.value}\"", reason))
    return none
  }

  if document.names.has(:vessel) {
    form.entries.push(Entry { kind: :vessel, name: "", place: form.place, line: head.line })
  }

  for line in body {
    match line {
      :garbled(number) => {
        items.push(not_understood(place_of(file, number), `Each line has to be "label: answer".`))
      }
      :field(field) => {
        place = place_of(file, field.line)
        form.add(rules, field, place) catch e {
          items.push(not_understood("{place}: \"{field.label}\"", e.reason))
        }
      }
    }
  }

  form
}

type Misplaced { reason: Text }

// A label that isn't known is raised, since it may be a misspelling of one that matters.
fn Form.add(edit self, rules: Rules, field: Field, place: Str) {
  document = rules.document(@document)
  if field.label == "note" or document.ignores.has(field.label) { return }

  if Kind.from_name(field.label) is some(kind) and document.mentions(kind) {
    @add_name(kind, field, place, is_list: document.lists.has(kind))
  } else if DateField.all.any(date => date.label == field.label) {
    is_lifelong = field.label == DateField.expires.label and key_of(field.value) == "never"
    value: Value? = if is_lifelong { :word("never") } else { Format.date.read(field.value) }
    @date_lines.push(Answer { question: field.label, typed: field.value, value, place })
  } else if rules.questions.get(field.label) is some(question)
      and document.mentions(question.about) {
    edit entry = @entries.last_where(each => each.kind == question.about)
      else return @check_ownerless(question.about, field.value)
    value = question.format.read(field.value)
    entry.answers.push(Answer { question: field.label, typed: field.value, value, place })
  } else {
    reason = "The {document.name} has no such line. Check the spelling, or put \"note:\" before it."
    fail Misplaced { reason }
  }
}

// For an answer with no name above it. A skipper who fills in every line leaves some below "none",
// and those that say nothing do no harm. The list of people can't be empty.
fn Form.check_ownerless(self, kind: Kind, typed: Str) {
  label = kind.name
  if kind == :person or not @denials.any(denial => denial.0 == kind) {
    fail Misplaced { reason: "It has to come below its \"{label}:\" line." }
  }

  if key_of(typed) is not ("" | "-" | "n/a" | "none") {
    fail Misplaced {
      reason: "It comes below \"{label}: none\". "
        + "Put its own \"{label}:\" line in place of that, or take it out.",
    }
  }
}

fn Form.add_name(edit self, kind: Kind, field: Field, place: Str, is_list: Bool) {
  name = if is_blank(field.value) { "" } else { field.value[..] }
  if is_list and key_of(name) == "none" {
    @denials.push((kind, place))
    return
  }

  if kind != :vessel {
    @entries.push(Entry { kind, name, place, line: field.line })
  } else if not @entries[0].is_named() {
    @entries[0].name = name
    @entries[0].place = place
    @entries[0].line = field.line
  } else if key_of(@entries[0].name) == key_of(name) {
    @vessel_repeats.push(Entry { kind, name, place, line: field.line })
  } else {
    fail Misplaced { reason: "A form is for one vessel, and this is for {@entries[0].name}." }
  }
}

// The rest of this file states the rules for the claims.

// Each date comes from a line with its label, and each such line is heeded or makes them unclear.
// Nothing else makes them unclear.
pub spec fn states(form: Form, dates: Dates) -> Bool {
  opaque
  states_field(form, dates, :issued)
    and states_field(form, dates, :starts)
    and states_field(form, dates, :expires)
    and (not is_unclear(dates) or any line in form.date_lines { is_doubtful(line, form) })
}

// It gives no date, or another line with its label gives a different one.
spec fn is_doubtful(line: Answer, form: Form) -> Bool {
  is_lifelong = line.question == "expires" and line.value == :word("never")
  (line.value is not some(:date(_)) and not is_lifelong) or any other in form.date_lines {
    other.question == line.question and other.value != line.value
  }
}

spec fn states_field(form: Form, dates: Dates, field: DateField) -> Bool {
  stated = value_of(dates, field)
  (stated is none
      or any line in form.date_lines { line.question == field.label and line.value == stated })
    and (is_unclear(dates) or every line in form.date_lines {
      if line.question == field.label { line.value is not none and line.value == stated }
    })
}

pub spec fn differ(answers: [Answer], question: Str) -> Bool {
  any one in answers {
    any other in answers {
      one.question == question
        and other.question == question
        and one.value is not none
        and other.value is not none
        and one.value != other.value
    }
  }
}

spec fn value_of(dates: Dates, field: DateField) -> Value? {
  match (field, dates.issued, dates.starts, dates.expires) {
    (:issued, :on(day), _, _) | (:starts, _, :on(day), _) | (:expires, _, _, :on(day)) => :date(day)
    (:expires, _, _, :lifelong) => :word("never")
    else => none
  }
}

spec fn is_disputed(dates: Dates, field: DateField) -> Bool {
  match field {
    :issued => dates.issued is :disputed(_)
    :starts => dates.starts is :disputed(_)
    :expires => dates.expires is :disputed
  }
}
