// The one reply that goes back to the skipper.
import printf
import ./papers { Identity, Kind }
import ./rules { DateField }

pub table Part | title: Str {
  missing      | "Missing"
  out_of_date  | "Expired, or not valid for the required dates"
  inconsistent | "Inconsistent"
  unreadable   | "Not understood"
  question     | "Questions"
  pending      | "Depending on your answers"
}

pub type Reason = Text where not it.is_empty()

// What a question or an inconsistency is about, so that a claim needn't depend on how it's worded.
pub type Topic =
  | answer(Identity, question: Text)
  | date(place: Text, DateField)
  | name(place: Text, Kind)
  | holders(place: Text, Kind)  // How many of one kind a form names.
  | list(Kind)
  | span(place: Text)  // When a form begins and ends.
  | repeat(Identity)
  | reference(place: Text)  // An answer that names someone on a list.
  | bound(Identity, question: Text, bound: Text)

pub data Item {
  part: Part,
  topic: Topic? = none,
  headline: Text,
  reason: Reason,
  details: List<Text> = [],
}

pub fn write_reply(office: Str, vessel: Str, items: [Item]) -> Text {
  // This carries the claim of `reply_lines` through to the text, with no item held back.
  claim result == join_lines(reply_lines(office, vessel, items))

  join_lines(reply_lines(office, vessel, items))
}

fn reply_lines(office: Str, vessel: Str, items: [Item]) -> List<Text> {
  // However many items there are, each is written out in full.
  claim every item in items { is_written(item, result) }
  claim result.size >= 2
    and result[1].starts_with(if items.is_empty() { vessel } else { "Request for corrections: " })

  var lines: List<Text> = [office]
  if items.is_empty() {
    lines.push("{vessel}: the papers are in order. Nothing more is needed.")
  } else {
    lines.push("Request for corrections: {vessel} ({items.size.with_noun("item", "items")})")
  }

  var number = 0
  for done, part in Part.all {
    if items.any(item => item.part == part) { lines += ["", part.title] }
    for at, item in items {
      invariant every each in items {
        if Int(each.part) < done { is_written(each, lines) }
      }

      invariant every each in items[..at] {
        if each.part == part { is_written(each, lines) }
      }

      if item.part != part { continue }
      number += 1
      lines += item_lines(number, item)
    }
  }

  lines
}

fn item_lines(number: Int, item: Item) -> List<Text> {
  claim is_written_at(item, result, 0)

  label = "{number}. ".pad_start(5)
  indent = " ".repeat(label.size)
  [label + item.headline, "{indent}Why: {item.reason}"]
    + item.details.map(detail => indent + detail)
}

// What a skipper typed, or called a file, mustn't be able to forge a line or steer a terminal.
pub fn join_lines(lines: [Text]) -> Text {
  claim result.bytes == lines.flat_map(line => printf.replace_control_chars(line).bytes + ['\n'])

  lines.map(line => printf.replace_control_chars(line) + "\n").join("")
}

pub spec fn is_raised(items: [Item], part: Part, topic: Topic) -> Bool {
  any item in items { item.part == part and item.topic == topic }
}

spec fn is_written(item: Item, lines: [Text]) -> Bool {
  any at in 0..lines.size { is_written_at(item, lines, at) }
}

// The item's headline, reason and details are on lines of their own, one after another.
spec fn is_written_at(item: Item, lines: [Text], at: Int) -> Bool {
  0 <= at <= lines.size - 2 - item.details.size
    and lines[at].ends_with(item.headline)
    and lines[at + 1].ends_with(item.reason)
    and every index, detail in item.details { lines[at + 2 + index].ends_with(detail) }
}

test "items are numbered through, part by part" {
  items = [
    Item { part: :question, headline: "When?", reason: "It's blank." },
    Item {
      part: :missing,
      headline: "Ann\n\u{1b}: visa",
      reason: "The law.",
      details: ["Send it."],
    },
  ]
  expect write_reply("Office", "Wren", items) == """
    Office
    Request for corrections: Wren (2 items)

    Missing
      1. Ann\u{fffd}\u{fffd}: visa
         Why: The law.
         Send it.

    Questions
      2. When?
         Why: It's blank.

    """
}

expect write_reply("Office", "Wren", [])
  == "Office\nWren: the papers are in order. Nothing more is needed.\n"

test "a long reply has every item that its heading counts" {
  items = List.filled_by(1200, at => Item {
    part: Part.all[at / 200],
    headline: "H{at + 1}",
    reason: "R{at + 1}",
  })

  lines = write_reply("Office", "Wren", items).lines().map(line => copy line.trim())
  expect lines[1] == "Request for corrections: Wren (1,200 items)"
  expect lines.filter(line => line.contains(". H"))
    == List.filled_by(1200, at => "{at + 1}. H{at + 1}")
  expect lines.filter(line => line.starts_with("Why"))
    == List.filled_by(1200, at => "Why: R{at + 1}")
}
