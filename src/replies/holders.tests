// What the reply says of a form that has more than one name on it.
import server/scenarios { CommandResult }
import ../main { refused }
import ./offices {
  anns_passport, british_passport, check_customs, check_petrel, check_seafarers, customs, in_date,
  insured, passports, petrel_in_order, with_rex, with_shared_visas,
}

const group_visa = "form: visa / person: Ann Lee / person: Bo Roux / {in_date}"

test "one passport doesn't clear two people" with scenarios {
  request = """
    Port Halcyon
    Request for corrections: Petrel (3 items)

    Missing
      1. Ann Lee: proof of identity
         Why: Everyone aboard must prove who they are.
         Send: passport, valid on arrival (2027-01-20)
      2. Bo Roux: proof of identity
         Why: Everyone aboard must prove who they are.
         Send: passport, valid on arrival (2027-01-20)

    Inconsistent
      3. The passport in papers.txt:1 names more than one person
         Why: It can be the paper of only one, so it counts for none of them.
         papers.txt:2 names Ann Lee.
         papers.txt:6 names Bo Roux.
         Send a separate form for each.

    """
  expect check_petrel("{anns_passport} /  / person: Bo Roux")
    == CommandResult { exit_code: 1, stdout: request }
}

test "one visa clears two people if the office says that visas are shared" with scenarios {
  expect check_petrel("{passports} / {group_visa}", with_shared_visas("yes"), "Dutch", "Dutch")
    == CommandResult { stdout: petrel_in_order }
  expect check_petrel(passports, with_shared_visas("sometimes"))
    == refused(`office.txt:11: "shared" can only be yes or no`)
}

test "if visas aren't shared, only a visa with one name on it counts" with scenarios {
  anns_visa = "form: visa / person: Ann Lee / person: ANN LEE / {in_date}"
  request = """
    Port Halcyon
    Request for corrections: Petrel (2 items)

    Missing
      1. Bo Roux: permission to enter
         Why: Only our partners' nationals may land freely.
         You told us: nationality is Dutch (crew.txt:7)
         Send: visa, valid on arrival (2027-01-20)

    Inconsistent
      2. The visa in papers.txt:9 names more than one person
         Why: It can be the paper of only one, so it counts for none of them.
         papers.txt:10 names Ann Lee.
         papers.txt:11 names Bo Roux.
         Send a separate form for each.

    """
  papers = "{passports} / {group_visa} / {anns_visa}"
  expect check_petrel(papers, with_shared_visas("no"), "Dutch", "Dutch")
    == CommandResult { exit_code: 1, stdout: request }
}

test "a certificate that names its animal twice has one line" with scenarios {
  papers = """
    {insured}

    form: rabies certificate / animal: Rex / animal: Rex / issued: 2025-03-01 / expires: 2026-03-01

    form: rabies certificate / animal: Rex / issued: 2027-01-25 / valid from: 2027-01-22 / expires: 2028-01-21
    """
  request = """
    Port Halcyon
    Request for corrections: Petrel (1 item)

    Expired, or not valid for the required dates
      1. Rex: protection from rabies
         Why: The island is free of rabies.
         You told us: species is dog (notice.txt:9)
         Send: rabies certificate, valid on arrival (2027-01-20)
           The one in papers.txt:6 expires on 2026-03-01.
           The one in papers.txt:12 was issued on 2027-01-25.

    """
  rules = customs.replace("is dog, cat", "is dog, cat\n  and: species is not cat")
  expect check_customs(with_rex, papers: papers, rules: rules)
    == CommandResult { exit_code: 1, stdout: request }
}

test "a certificate that names its animal twice has to answer a question only once" with scenarios {
  rules = customs.replace("names: animal", "names: animal\n  asks: species")
  papers = "{insured} / form: rabies certificate / animal: Rex / animal: Rex / {in_date}"
  expect check_customs(with_rex, papers: papers, rules: rules).stdout
    .ends_with("dog, cat, bird.\n     The rabies certificate in papers.txt:5 leaves it out.\n")
  expect check_customs(with_rex, papers: "{papers} / species: dog", rules: rules)
    == CommandResult { stdout: petrel_in_order }
}

test "a passport that names its holder again below its answers is in order" with scenarios {
  expect check_seafarers(papers: "{british_passport} / person: ANN LEE")
    == CommandResult { stdout: petrel_in_order }
}
