// The one reply that goes back to the skipper.
import printf

pub table Part | title: Str {
  missing      | "Missing"
  out_of_date  | "Expired, or not valid for the required dates"
  inconsistent | "Inconsistent"
  unreadable   | "Not understood"
  question     | "Questions"
  pending      | "Depending on your answers"
}

pub type Reason = Text where not it.is_empty()

pub data Item { part: Part, headline: Text, reason: Reason, details: List<Text> = [] }

pub fn write_reply(office: Str, vessel: Str, items: [Item]) -> Text {
  var lines: List<Text> = [office]
  if items.is_empty() {
    lines.push("{vessel}: the papers are in order. Nothing more is needed.")
  } else {
    lines.push("Request for corrections: {vessel} ({items.size.with_noun("item", "items")})")
  }

  var number = 0
  for part in Part.all {
    if items.any(item => item.part == part) { lines += ["", part.title] }
    for item in items {
      if item.part != part { continue }
      number += 1
      label = "{number}. ".pad_start(5)
      indent = " ".repeat(label.size)
      lines += [label + item.headline, "{indent}Why: {item.reason}"]
      for detail in item.details { lines.push(indent + detail) }
    }
  }

  join_lines(lines)
}

// What a skipper typed, or called a file, mustn't be able to forge a line or steer a terminal.
pub fn join_lines(lines: [Text]) -> Text {
  lines.map(line => printf.replace_control_chars(line) + "\n").join("")
}

test "items are numbered through, part by part" {
  items = [
    Item { part: :question, headline: "When?", reason: "It's blank." },
    Item {
      part: :missing,
      headline: "Ann\n\u{1b}: visa",
      reason: "The law.",
      details: ["Send it."],
    },
  ]
  expect write_reply("Office", "Wren", items) == """
    Office
    Request for corrections: Wren (2 items)

    Missing
      1. Ann\u{fffd}\u{fffd}: visa
         Why: The law.
         Send it.

    Questions
      2. When?
         Why: It's blank.

    """
}

expect write_reply("Office", "Wren", [])
  == "Office\nWren: the papers are in order. Nothing more is needed.\n"
