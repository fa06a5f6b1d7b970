// The `label: value` lines that both the office's requirements and skippers' forms are typed in.
import unicode

// `label` is a key, as `key_of` makes them.
pub data Field { line: Int, label: Text, value: Text }

pub type Line = field(Field) | garbled(line: Int)

// A line that didn't end at one of these would hide the next, if it's a note or a comment. The
// order matters: CR LF is one ending, and so is a line's end with a page break after it.
const line_endings: List<Text> = [
  "\r\n",
  "\r",
  "\n\u{c}",
  "\u{c}",
  "\u{b}",
  "\u{85}",
  "\u{2028}",
  "\u{2029}",
]

// Leaves out blank lines, and comments, which begin with #.
pub fn read_lines(text: Str) -> List<Line> {
  var plain = copy text
  for ending in line_endings { plain = plain.replace(ending, "\n") }

  var lines = List<Line>()
  for index, typed in plain.lines() {
    visible = without_invisibles(typed)
    content = unicode.trim(visible)
    if content.is_empty() or content.starts_with("#") { continue }
    lines.push(read_line(index + 1, content))
  }

  lines
}

// Nobody can see a zero-width space or a byte order mark, so nobody could correct one.
fn without_invisibles(text: Str) -> Text {
  unicode.split_where(text, c => unicode.is_default_ignorable(c)).join("")
}

fn read_line(line: Int, content: Str) -> Line {
  (label, some(value)) = content.cut(':') else return :garbled(line)
  if label.is_empty() { return :garbled(line) }
  :field(Field { line, label: key_of(label), value: tidy(value) })
}

fn tidy(text: Str) -> Text { unicode.words(text).join(" ") }

// Two names or labels are the same if their keys are. Capitals, spacing and the shape of an
// apostrophe don't count, but accents and the order of words do.
pub fn key_of(name: Str) -> Text { unicode.name_key(tidy(name)).replace("’", "'") }

// Splits a list such as "dog, cat", leaving out empty items.
pub fn split_commas(text: Str) -> List<Text> {
  text.split(',').map(item => tidy(item)).filter(item => not item.is_empty())
}

// What people type when they don't know, with a space wherever there may be marks. Marks can't just
// be dropped, since Na and T. Ba are names.
const non_answers: List<Text> = [
  "", "unknown", "not known", "unsure", "not sure",
  "don t know", "dont know", "do not know", "i don t know", "i do not know",
  "n a", "not applicable", "not available", "to follow",
  "tba", "t b a", "to be advised", "to be announced",
  "tbc", "t b c", "to be confirmed",
  "tbd", "t b d", "to be decided", "to be determined",
]

// A blank is neither an answer nor a name.
pub fn is_blank(typed: Str) -> Bool {
  key = key_of(typed)
  words = unicode.split_where(key, c => is_filler(c)).filter(word => not word.is_empty())
  non_answers.has(words.join(" "))
}

fn is_filler(c: Char) -> Bool {
  c == ' '
    or c.is_unsafe_to_print()
    or unicode.is_punctuation_or_symbol(c)
    or unicode.is_default_ignorable(c)
}

expect key_of("  ANN \t O’Lee ") == key_of("Ann O'Lee")
expect key_of("Jose\u{301}") == key_of("JOSÉ")
expect key_of("José") != key_of("Jose")
expect split_commas("dog,  sea  cat ,") == ["dog", "sea cat"]
expect is_blank("") and is_blank("___") and is_blank("N/A") and not is_blank("no")

test "names that differ in more than capitals and spacing are different names" {
  names = ["Ann Lee", "Ann Lee Jr", "Ann Lee 2", "Lee Ann", "Lee, Ann", "A. Lee", "Ann-Lee", "Ann"]
  expect Set.of(names.map(name => key_of(name))).size == names.size
}

test "marks alone aren't an answer, and don't make one of a word such as unknown" {
  expect is_blank(each("***", "…", "/", "[ ]", "<>", "☐", "— ? —", "\u{200b}", "\u{0}"))
  word = each("unknown", "Not known", "don’t know", "N/A", "n / a", "TBA", "tbc", "tbd")
  expect is_blank(word) and is_blank("{word}.") and is_blank("({word}?)")
}

expect ["0", "Na", "T. Ba", "李", "(Rex)", "Unknown Pleasures"].all(typed => not is_blank(typed))

test "lines keep their numbers, whichever system typed them" {
  expect read_lines("\u{feff}Form :  Crew   List\r\n\r\n# a comment\nhello\n  Time: 10:30\n: x")
    == [
      :field(Field { line: 1, label: "form", value: "Crew List" }),
      :garbled(4),
      :field(Field { line: 5, label: "time", value: "10:30" }),
      :garbled(6),
    ]
}
