import ./office { ann, crew, file, notice, office }
import ./review { review }

const jab = "requirement: jab / for: person / reason: R / send: vaccination, valid on arrival / when: country is Brazil"

test "the full list leaves out only what's waived, and calls received only what counts" {
  good = "form: vaccination / person: Ann / issued: 2020-01-01 / expires: never"
  (country, paper, expected) = each(
    ("Spain", "", ""),
    ("Spain", good, ""),
    ("Brazil", "", "missing"),
    ("Brazil", good, "received"),
    ("Brazil", good.replace("never", "2027-01-31"), "out of date"),
    ("Brazil", good.replace("never", ""), "undecided"),
    ("", "", "undecided"),
    ("", good, "received"),
  )
  rules = office(jab)
  found =
    review(rules, [file("a", "{notice.replace("Spain", country)} / {crew} / {ann} / {paper}")])
  list = write_checklist(found.duties, rules, found.boat)
  expect list.lines().filter_map(line => line.strip_suffix("jab: vaccination")).join("|").trim()
    == expected
}
