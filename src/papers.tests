fn person(key: Str) -> Identity { Identity { kind: :person, key } }

fn paper(document: Str, holder: Str, issued: Day = 0, expires: Day = 100) -> Paper {
  dates = Dates { issued: :on(issued), expires: :on(expires) }
  Paper { document, holder: person(holder), dates, place: "a.txt:1" }
}

fn valid_on(document: Str, take days: List<Day>) -> Demand {
  Demand { document, limits: [Limit { term: :valid, days }] }
}

test "a paper counts only for the one that it names" {
  demand = valid_on("passport", [50])
  expect paper("passport", "ann").counts(person("ann"), demand) == :yes
  expect paper("passport", "ann").counts(person("bo"), demand) == :no
  expect paper("passport", "ann").counts(Identity { kind: :animal, key: "ann" }, demand) == :no
  expect paper("visa", "ann").counts(person("ann"), demand) == :no
}

test "a paper is valid on its first and last days, and on none outside them" {
  day = each(-1, 0, 100, 101)
  expect paper("visa", "ann").counts(person("ann"), valid_on("visa", [day]))
    == Truth.of(day == 0 or day == 100)
}

test "a date that isn't given leaves the matter open, unless another one settles it" {
  limit = Limit { term: :valid, days: [50] }
  expect Dates { issued: :on(0) }.meets(limit) == :unknown
  expect Dates { expires: :lifelong }.meets(limit) == :unknown
  expect Dates { expires: :on(49) }.meets(limit) == :no
  expect Dates { issued: :on(0), starts: :on(51), expires: :lifelong }.meets(limit) == :no
  expect paper("visa", "ann").dates.meets(Limit { term: :valid, days: [] }) == :unknown
}

test "a disputed day matters only if the paper's fate hangs on it" {
  dates = paper("visa", "ann").dates
  expect dates.meets(Limit { term: :valid, days: [1, 2] }) == :yes
  expect dates.meets(Limit { term: :valid, days: [100, 101] }) == :unknown
  expect dates.meets(Limit { term: :valid, days: [101, 102] }) == :no
}

test "a paper that needs no dates can still have lapsed" {
  limit = Limit { term: :not_lapsed, days: [50] }
  expect Dates {}.meets(limit) == :yes
  expect Dates { expires: :on(50) }.meets(limit) == :yes
  expect Dates { expires: :on(49) }.meets(limit) == :no
  expect Dates { starts: :on(51) }.meets(limit) == :no
  expect Dates { issued: :on(50) }.meets(limit) == :yes
  expect Dates { issued: :on(51) }.meets(limit) == :no
  expect Dates { issued: :on(51), starts: :on(0) }.meets(limit) == :no
}

test "a backdated paper's first day is its day of issue" {
  expect Dates { issued: :on(5), starts: :on(3) }.first_day() == 5
  expect Dates { issued: :on(5), starts: :on(7) }.first_day() == 7
  expect Dates { issued: :disputed(9), starts: :on(7) }.first_day() == 7
}

test "a paper with a date that can't be read doesn't count yet" {
  var visa = paper("visa", "ann")
  visa.dates.has_blank = true
  expect visa.counts(person("ann"), valid_on("visa", [50])) == :unknown
  expect visa.counts(person("ann"), valid_on("visa", [101])) == :no
}

test "a paper that rests on a slip is undecided if it would count, and can still be out of date" {
  visa = Paper { ..paper("visa", "ann"), rests_on_slip: true }
  expect visa.counts(person("ann"), valid_on("visa", [50])) == :unknown
  expect visa.counts(person("ann"), valid_on("visa", [101])) == :no
}

test "halves of two alternatives don't make a whole one" {
  alternatives: List<List<Demand>> = [
    [valid_on("passport", [50]), valid_on("visa", [50])],
    [valid_on("book", [50]), valid_on("letter", [50])],
  ]
  var papers: List<Paper> = [paper("passport", "ann"), paper("letter", "ann"), paper("book", "bo")]
  expect is_satisfied(papers, person("ann"), alternatives) == :no

  papers.push(paper("book", "ann", expires: 49))
  expect is_satisfied(papers, person("ann"), alternatives) == :no

  papers.push(paper("book", "ann"))
  expect is_satisfied(papers, person("ann"), alternatives) == :yes
}
