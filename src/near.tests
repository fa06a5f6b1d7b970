fn are_near(one: Str, other: Str) -> Bool {
  verdict = PlainName(one).is_near(PlainName(other))
  expect PlainName(other).is_near(PlainName(one)) == verdict
  verdict
}

test "names that differ only in capitals, accents and punctuation are near, however short" {
  (one, other) = each(
    ("Zoë", "ZOE"),
    ("Zoe\u{308}", "zoe"),
    ("Bø", "Bo"),
    ("Łoś", "Los"),
    ("Işık", "ISIK"),
    ("İpek", "Ipek"),
    ("Đặng", "Dang"),
    ("Ζωή", "ΖΩΗ"),
    ("Li-Na", "(Li)  Na."),
    ("O’Ba", "O`Ba"),
  )
  expect are_near(one, other)
}

test "two names are near if every word of one is in the other, in any order" {
  expect are_near("Maëlle Roux", each("ROUX, Maelle", "Roux", "Dr Maelle A. Roux", "Roux Roux"))
  expect are_near("Petrel", "S/Y Petrel")
  expect not are_near("Ann Lee", each("A. Lee", "Ann Berg", "Leeann", "Lee, Anne", "An"))
}

test "two names with one typo between them are near, if both have five characters" {
  expect are_near(
    "Biscuit",
    each("Biscuits", "iscuit", "Biskuit", "Bisciut", "iBscuit", "Bis cuit"),
  )
  expect not are_near("Biscuit", each("Biskit", "Bisucti", "Bitcuis", "Biscuitss"))
  expect are_near("Bo Li", "Bo Lu") and are_near("Bo Müller", "Bo Mueller")
  expect not are_near("Bella", "Bela") and not are_near("Rex", "Tex")

  // These are characters, and not bytes. Marks around a name don't lengthen it.
  expect are_near("Ирина", "Арина") and not are_near("Анна", "Инна")
  expect not are_near("(Finn)", "(Fynn)")
}

expect not are_near("\u{301}", "Ann")

// Returns each text of up to `size` of these characters.
fn texts(letters: Str, size: Int) -> List<Text> {
  if size == 0 { return [""] }
  shorter = texts(letters, size - 1)
  letters.char_list().flat_map(c => shorter.map(rest => "{c}{rest}")) + [""]
}

// Adds, drops or changes one character, or swaps two neighbors, in every way.
fn typos(name: Str) -> Set<Text> {
  var found = Set<Text>()
  for at in 0..=name.size {
    (before, after) = (name[..at], name[at..])
    for c in "ab ".chars {
      found.add("{before}{c}{after}")
      if after.size > 0 { found.add("{before}{c}{after[1..]}") }
    }

    if after.size > 0 { found.add("{before}{after[1..]}") }
    if after.size > 1 { found.add("{before}{after[1..2]}{after[..1]}{after[2..]}") }
  }

  found
}

fn is_among(one: Str, other: Str) -> Bool { one.words().all(word => other.words().has(word)) }

test "all short names are near just as a plain model says" {
  names = texts("ab ", 6).filter(name => name.size > 0 and name.words().list().join(" ") == name)
  plain = names.map(name => PlainName(name))
  for at, one in names {
    mistyped = typos(one)
    for other_at, other in names {
      expected = is_among(one, other)
        or is_among(other, one)
        or (one.size >= 5 and other.size >= 5 and mistyped.has(other))
      expect (at, other_at, plain[at].is_near(plain[other_at])) == (at, other_at, expected)
    }
  }
}
