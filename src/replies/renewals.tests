// What the reply says of a document that's renewed during the stay.
import server/scenarios { CommandResult }
import ./offices { check_customs, check_seafarers, check_stay, nothing_to_declare }

test "a policy and its renewal cover a stay between them" with scenarios {
  papers = """
    form: insurance / vessel: Petrel / issued: 2026-01-26 / expires: 2027-01-25

    form: insurance / vessel: Petrel / issued: 2027-01-05 / valid from: 2027-01-26 / expires: 2028-01-25

    form: registration / vessel: Petrel

    form: passport / person: Ann Lee / issued: 2020-02-11 / expires: 2030-02-10
    """
  reply = """
    Port Halcyon
    Petrel: the papers are in order. Nothing more is needed.

    Full list
      Petrel
        received     ship's papers: insurance and registration
      Ann Lee
        received     proof of identity: passport

    """
  expect check_stay(papers, options: "--list") == CommandResult { stdout: reply }
}

test "renewals can come in any order, and overlap" with scenarios {
  papers = """
    form: insurance / vessel: Petrel / issued: 2027-01-05 / valid from: 2027-01-27 / expires: 2027-01-30

    form: insurance / vessel: Petrel / issued: 2026-01-23 / expires: 2027-01-22

    form: insurance / vessel: Petrel / issued: 2027-01-05 / valid from: 2027-01-21 / expires: 2027-01-27

    form: passport / person: Ann Lee / issued: 2020-02-11 / expires: 2030-02-10
    """
  reply = """
    Port Halcyon
    Request for corrections: Petrel (1 item)

    Missing
      1. Petrel: ship's papers
         Why: A yacht must be registered and insured.
         Send: insurance, valid from arrival (2027-01-20) to departure (2027-01-30) - already received, in papers.txt:7, and renewed
          and: registration

    """
  expect check_stay(papers) == CommandResult { exit_code: 1, stdout: reply }
}

test "a renewal that ends too soon leaves each form with its own fault" with scenarios {
  papers = """
    form: insurance / vessel: Petrel / issued: 2026-01-26 / expires: 2027-01-25

    form: insurance / vessel: Petrel / issued: 2027-01-05 / valid from: 2027-01-26 / expires: 2027-01-29

    form: registration / vessel: Petrel

    form: passport / person: Ann Lee / issued: 2020-02-11 / expires: 2030-02-10
    """
  reply = """
    Port Halcyon
    Request for corrections: Petrel (1 item)

    Expired, or not valid for the required dates
      1. Petrel: ship's papers
         Why: A yacht must be registered and insured.
         Send: insurance, valid from arrival (2027-01-20) to departure (2027-01-30)
           The one in papers.txt:1 expires on 2027-01-25.
           The one in papers.txt:6 isn't valid until 2027-01-26 and expires on 2027-01-29.
          and: registration - already received, in papers.txt:12

    """
  expect check_stay(papers) == CommandResult { exit_code: 1, stdout: reply }
}

test "a backdated renewal that leaves a gap says when it was issued" with scenarios {
  papers = """
    form: insurance / vessel: Petrel / issued: 2026-01-26 / expires: 2027-01-25

    form: insurance / vessel: Petrel / issued: 2027-01-27 / valid from: 2027-01-26 / expires: 2028-01-25
    """
  request = """
    Port Halcyon
    Request for corrections: Petrel (1 item)

    Expired, or not valid for the required dates
      1. Petrel: proof of insurance
         Why: A yacht must be insured for its stay.
         Send: insurance, valid from arrival (2027-01-20) to departure (2027-01-30)
           The one in papers.txt:1 expires on 2027-01-25.
           The one in papers.txt:6 was issued on 2027-01-27.

    """
  expect check_customs(nothing_to_declare, papers: papers)
    == CommandResult { exit_code: 1, stdout: request }
}

test "a renewal that might be enough is asked for the date that it leaves out" with scenarios {
  papers = """
    form: insurance / vessel: Petrel / issued: 2026-01-26 / expires: 2027-01-25

    form: insurance / vessel: Petrel / issued: 2027-01-05 / valid from: 2027-01-26

    form: registration / vessel: Petrel

    form: passport / person: Ann Lee / issued: 2020-02-11 / expires: 2030-02-10
    """
  reply = """
    Port Halcyon
    Request for corrections: Petrel (2 items)

    Questions
      1. The insurance in papers.txt:6: When does it expire?
         Why: The dates for "ship's papers" can't be checked without it.
         Answer "expires:" with a date, as YYYY-MM-DD, or with "never".

    Depending on your answers
      2. Petrel: ship's papers
         Why: A yacht must be registered and insured.
         Send: insurance, valid from arrival (2027-01-20) to departure (2027-01-30)
           The one in papers.txt:1 expires on 2027-01-25.
           The one in papers.txt:6 can't be checked until the dates are settled.
          and: registration - already received, in papers.txt:11

    """
  expect check_stay(papers) == CommandResult { exit_code: 1, stdout: reply }
}

test "a booster has no waiting time, but the certificate for the start has" with scenarios {
  papers = """
    form: rabies certificate / animal: Rex / issued: 2024-01-26 / expires: 2027-01-25

    form: rabies certificate / animal: Rex / issued: 2027-01-06 / expires: 2030-01-05

    form: rabies certificate / animal: Biscuit / issued: 2027-01-02 / expires: 2027-01-25

    form: rabies certificate / animal: Biscuit / issued: 2026-12-01 / valid from: 2027-01-26 / expires: 2030-01-05

    form: insurance / vessel: Petrel / issued: 2026-06-01 / expires: 2027-05-31

    form: registration / vessel: Petrel

    form: passport / person: Ann Lee / issued: 2020-02-11 / expires: 2030-02-10
    """
  reply = """
    Port Halcyon
    Request for corrections: Petrel (1 item)

    Expired, or not valid for the required dates
      1. Biscuit: protection from rabies
         Why: The island is free of rabies.
         Send: rabies certificate, valid from arrival (2027-01-20) to departure (2027-01-30), issued on or before arrival - 21 days (2026-12-30)
           The one in papers.txt:11 expires on 2027-01-25 and was issued on 2027-01-02.
           The one in papers.txt:16 isn't valid until 2027-01-26.

    """
  expect check_stay(papers, "animal: Rex / animal: Biscuit")
    == CommandResult { exit_code: 1, stdout: reply }
}

test "one animal's certificate doesn't renew another's" with scenarios {
  papers = """
    form: rabies certificate / animal: Rex / issued: 2024-01-26 / expires: 2027-01-25

    form: rabies certificate / animal: Biscuit / issued: 2026-12-01 / expires: 2029-11-30

    form: insurance / vessel: Petrel / issued: 2026-06-01 / expires: 2027-05-31

    form: registration / vessel: Petrel

    form: passport / person: Ann Lee / issued: 2020-02-11 / expires: 2030-02-10
    """
  reply = """
    Port Halcyon
    Request for corrections: Petrel (1 item)

    Expired, or not valid for the required dates
      1. Rex: protection from rabies
         Why: The island is free of rabies.
         Send: rabies certificate, valid from arrival (2027-01-20) to departure (2027-01-30), issued on or before arrival - 21 days (2026-12-30)
           The one in papers.txt:1 expires on 2027-01-25.

    """
  expect check_stay(papers, "animal: Rex / animal: Biscuit")
    == CommandResult { exit_code: 1, stdout: reply }
}

test "two passports don't cover a stay between them" with scenarios {
  papers = """
    form: passport / person: Ann Lee / issued: 2017-01-26 / expires: 2027-01-25

    form: passport / person: Ann Lee / issued: 2027-01-05 / valid from: 2027-01-26 / expires: 2037-01-25

    form: insurance / vessel: Petrel / issued: 2026-06-01 / expires: 2027-05-31

    form: registration / vessel: Petrel
    """
  reply = """
    Port Halcyon
    Request for corrections: Petrel (1 item)

    Expired, or not valid for the required dates
      1. Ann Lee: proof of identity
         Why: Everyone aboard must prove who they are.
         Send: passport, valid from arrival (2027-01-20) to departure (2027-01-30)
           The one in papers.txt:1 expires on 2027-01-25.
           The one in papers.txt:6 isn't valid until 2027-01-26.

    """
  expect check_stay(papers) == CommandResult { exit_code: 1, stdout: reply }
}

test "a renewal with a slip in the vessel's name can't count until the names agree" with scenarios {
  insurance = """
    form: insurance / vessel: Petrel / issued: 2026-01-26 / expires: 2027-01-25
    form: insurance / vessel: S/Y Petrel / issued: 2027-01-05 / valid from: 2027-01-26 / expires: 2028-01-25
    """
  request = """
    Port Halcyon
    Request for corrections: Petrel (2 items)

    Inconsistent
      1. "Petrel" and "S/Y Petrel" may be the same vessel
         Why: A document counts only for the name that's on it.
         notice.txt:2 says Petrel.
         insurance.txt:6 says S/Y Petrel.
         If so, correct whichever is wrong. The rest of this reply assumes so.

    Depending on your answers
      2. Petrel: proof of insurance
         Why: A yacht must be insured for its stay.
         Send: insurance, valid from arrival (2027-01-20) to departure (2027-01-30)
           The one in insurance.txt:1 expires on 2027-01-25.
           The one in insurance.txt:5 can't count until the names agree.

    """
  expect check_seafarers(insurance: insurance) == CommandResult { exit_code: 1, stdout: request }
}
