// What an office asks for. Questions and documents refer to each other by their names' keys.
import ./papers { Day, Kind, Order, Term }
import ./reply { Reason }
import ./values { Amount, Format, Shift }

pub data Rules {
  office: Text,
  questions: Map<Text, Question> = Map(),
  documents: Map<Text, Document> = Map(),
  requirements: List<Requirement> = [],
}

pub data Question {
  name: Text,
  about: Kind,
  format: Format,
  wording: Text,
  counts: Kind?,  // The answer is a head count, which has to agree with the list of this kind.
  bounds: List<Condition> = [],  // An answer that fails one of these can't be right.
}

pub data Document {
  name: Text,
  names: List<Kind>,   // It's the paper of those of these kinds that it names.
  is_shared: Bool,     // One form can be the paper of several people, or of several animals.
  is_renewable: Bool,  // Several forms can cover a span of dates between them.
  lists: List<Kind>,   // It's where the skipper lists all that there are of these kinds.
  asks: List<Text>,
  ignores: List<Text>,
}

// Each vessel, person or animal of its kind has to send all that one of the alternatives needs.
pub data Requirement {
  name: Text,
  about: Kind,
  reason: Reason,
  // It applies if all the clauses of any one trigger hold. So it always does if one has no clauses.
  triggers: List<List<Clause>>,
  alternatives: List<List<Need>>,
}

// Conditions that have to hold of one and the same person, port or other subject.
pub data Clause { about: Kind, conditions: List<Condition> }

pub data Condition { question: Text, check: Check, text: Text }

pub type Check =
  | among(List<Text>)
  | outside(List<Text>)
  | amount(Order, Amount)
  | date(Order, DateRule)

pub data Need { document: Text, terms: List<DateTerm>, is_renewable: Bool }

// `words` leads up to the date when the need is written out, as in ", valid from".
pub data DateTerm { term: Term, date: DateRule, words: Text }

// A date such as "departure + 6 months".
pub data DateRule { base: DateBase, shift: Shift, text: Text }

pub type DateBase = fixed(Day) | answer(question: Text, about: Kind)

// The lines on which any form can state its own dates.
pub table DateField | label: Str   | wording: Str {
  issued            | "issued"     | "When was it issued?"
  starts            | "valid from" | "When does it come into force?"
  expires           | "expires"    | "When does it expire?"
}

// The key of the one question that every office has to ask.
pub const arrival = "arrival"

pub fn Document.mentions(self, kind: Kind) -> Bool { @names.has(kind) or @lists.has(kind) }

pub fn Rules.question(self, key: Str) -> read Question {
  @questions.get(key) else panic("the requirements refer only to questions that they declare")
}

pub fn Rules.document(self, key: Str) -> read Document {
  @documents.get(key) else panic("the requirements refer only to documents that they declare")
}

// Returns the key of the document that lists this kind.
pub fn Rules.list_of(self, kind: Kind) -> Text? {
  claim match result {
    some(key) => @documents.get(key) is some(document) and document.lists.has(kind)
    none => every _, document in @documents { not document.lists.has(kind) }
  }

  for key, document in @documents {
    if document.lists.has(kind) { return key }
  }

  none
}

pub fn Rules.list_name(self, kind: Kind) -> Text {
  @document(@list_of(kind) else panic("each kind that the requirements use has a list")).name
}

// Returns their names.
pub fn Rules.documents_asking(self, question: Str) -> List<Text> {
  @documents.values().filter(document => document.asks.has(question)).map(document => document.name)
}
