// Tells whether one name may be a mistyping of another. Being near never makes them the same name.
import text_search
import unicode
import ./fields { key_of }

// In a shorter name, one character is too much to overlook, as in Rex and Tex.
const min_typo_size = 5

// A name without its capitals, accents and punctuation, and with one space between its words.
pub type PlainName { chars: List<Char>, words: Set<Text> }

pub fn PlainName.new(name: Str) -> PlainName {
  folded = text_search.fold(key_of(name))
  words = unicode
    .split_where(folded, c => c.is_space() or unicode.is_punctuation_or_symbol(c))
    .filter(word => not word.is_empty())
    .map(word => copy word)
  PlainName { chars: words.join(" ").char_list(), words: Set.of(words) }
}

pub fn PlainName.is_near(self, other: PlainName) -> Bool {
  if @words.is_empty() or other.words.is_empty() { return false }
  @words.has_all(other.words)
    or other.words.has_all(@words)
    or (min(@chars.size, other.chars.size) >= min_typo_size and is_one_typo(@chars, other.chars))
}

// They're equal but for one character that's added, dropped or changed, or two swapped neighbors.
fn is_one_typo(one: [Char], other: [Char]) -> Bool {
  var same = 0
  while same < one.size and same < other.size and one[same] == other[same] { same += 1 }

  left = one[same..]
  right = other[same..]
  if left.size == right.size + 1 { return left[1..] == right }
  if right.size == left.size + 1 { return right[1..] == left }
  if left.size != right.size { return false }
  left.size < 2
    or left[1..] == right[1..]
    or (left[0] == right[1] and left[1] == right[0] and left[2..] == right[2..])
}
