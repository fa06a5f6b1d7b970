// Splits an office's requirements file into its sections.
import ./fields { Field, read_lines }

// A mistake of the office's. It has no line if it's something that the whole file lacks.
pub data Mistake { line: Int?, message: Text }

pub fn mistake(field: Field, message: Str) -> Mistake { Mistake { line: field.line, message } }

// Each section begins with a line that has one of these labels.
pub table Heading | labels: Str {
  office          | ""
  question        | "about, answer, ask, counts, must be"
  document        | "names, shared, renewable, lists, asks, ignores"
  requirement     | "for, reason, when, or when, send, or send, and"
}

pub data Section { heading: Heading, head: Field, body: List<Field> }

pub fn read_sections(text: Str) -> List<Section> {
  var sections = List<Section>()
  for line in read_lines(text) {
    field = match line {
      :field(field) => field
      :garbled(number) => fail Mistake { line: number, message: `expected "label: value"` }
    }

    if field.value.is_empty() {
      fail mistake(field, `nothing follows "` + field.label + `:"`)
    }

    if Heading.from_name(field.label) is some(heading) {
      sections.push(Section { heading, head: field, body: [] })
    } else if edit sections.last() is some(section) {
      section.add(field)
    } else {
      fail mistake(field, `the file has to begin with a heading, such as "office:"`)
    }
  }

  sections
}

fn Section.add(edit self, field: Field) {
  if not @heading.labels.split_text(", ").has(field.label) {
    known = if @heading.labels.is_empty() { "no other lines" } else { @heading.labels }
    fail mistake(field, "\"{field.label}\" doesn't belong here: \"{@heading.name}\" takes {known}")
  }

  is_in_group = @body.last()?.label is some("when" | "or when" | "send" | "or send" | "and")
  if field.label == "and" and not is_in_group {
    fail mistake(field, `"and:" has nothing above it to add to`)
  }

  @body.push(field)
}

pub fn Section.all(self, label: Str) -> List<Field> { @body.filter(field => field.label == label) }

pub fn Section.optional(self, label: Str) -> Field? {
  found = @all(label)
  if found.get(1) is some(again) { fail mistake(again, "\"{label}\" is given twice") }
  found.first()
}

pub fn Section.required(self, label: Str) -> Field {
  @optional(label) else fail mistake(@head, "this {@heading.name} has no \"{label}:\" line")
}

// Returns one group for the line with this label, and one for each that has "or" before it. An
// "and:" line joins the group of the line above it.
pub fn Section.groups(self, label: Str) -> List<List<Field>> {
  var groups = List<List<Field>>(), leader = ""
  for field in @body {
    if field.label != "and" { leader = field.label }
    if leader != label and leader != "or {label}" { continue }
    if field.label == "and" {
      groups[groups.size - 1].push(field)
      continue
    }

    // A second "send:" could be meant as "and" or as "or".
    if groups.is_empty() != (field.label == label) {
      fail mistake(field, "write \"{label}:\" first, and then \"or {label}:\" or \"and:\"")
    }

    groups.push([field])
  }

  groups
}
