// What the reply says of a form's own dates.
import server/scenarios { CommandResult }
import ./offices { british_passport, check_petrel, check_seafarers, from_vigo, passports }

test "a backdated passport counts from its day of issue, and not before" with scenarios {
  backdated = "valid from: 2027-01-01 / expires: 2037-01-01"
  anns = "form: passport / person: Ann Lee / issued: 2027-01-20 / {backdated}"
  bos = "form: passport / person: Bo Roux / issued: 2027-01-21 / {backdated}"
  request = """
    Port Halcyon
    Request for corrections: Petrel (1 item)

    Expired, or not valid for the required dates
      1. Bo Roux: proof of identity
         Why: Everyone aboard must prove who they are.
         Send: passport, valid on arrival (2027-01-20)
           The one in papers.txt:6 was issued on 2027-01-21.

    """
  expect check_petrel("{anns} / {bos}") == CommandResult { exit_code: 1, stdout: request }
}

test "a passport with two expiry dates isn't also asked when it expires" with scenarios {
  request = """
    Port Halcyon
    Request for corrections: Petrel (2 items)

    Inconsistent
      1. The passport in papers.txt:5 gives different dates for "expires"
         Why: Only one can be right.
         papers.txt:8 says 2030-02-10.
         papers.txt:9 says 2031-02-10.

    Depending on your answers
      2. Bo Roux: proof of identity
         Why: Everyone aboard must prove who they are.
         Send: passport, valid on arrival (2027-01-20)
           The one in papers.txt:5 can't be checked until the dates are settled.

    """
  expect check_petrel("{passports} / expires: 2031-02-10")
    == CommandResult { exit_code: 1, stdout: request }
}

test "a paper that needs no dates is refused if it has expired by the arrival" with scenarios {
  declared = "{from_vigo} / port: Natal / country: Brazil"
  papers = """
    form: seafarer's book / person: Ann Lee / issued: 2020-02-11 / expires: never
    form: yellow fever certificate / person: Ann Lee / expires: 2027-01-19
    """
  request = """
    Port Halcyon
    Request for corrections: Petrel (2 items)

    Missing
      1. Ann Lee: proof of identity
         Why: Everyone aboard must prove who they are.
         Send: passport, valid on arrival (2027-01-20)
         Or: seafarer's book, valid on arrival (2027-01-20) - already received, in papers.txt:1
          and: letter of employment

    Expired, or not valid for the required dates
      2. Ann Lee: vaccination
         Why: The yacht has been in a country with yellow fever.
         You told us: for Natal, country is Brazil (notice.txt:10)
         Send: yellow fever certificate, in force on arrival (2027-01-20)
           The one in papers.txt:5 expires on 2027-01-19.

    Full list
      Petrel
        received     proof of insurance: insurance
      Ann Lee
        missing      proof of identity: passport, or seafarer's book and letter of employment
        out of date  vaccination: yellow fever certificate

    """
  expect check_seafarers(declared, papers: papers, options: "--list")
    == CommandResult { exit_code: 1, stdout: request }
}

test "a form whose own dates are at odds is raised, and is still refused if it can't be in date"
    with scenarios {
  insurance = """
    form: insurance / vessel: Petrel / issued: 2027-01-02 / issued: 2027-01-25
    valid from: 2027-01-22 / expires: 2028-01-21
    """
  papers = british_passport.replace("2030-02-10", "2020-02-10")
  request = """
    Port Halcyon
    Request for corrections: Petrel (4 items)

    Expired, or not valid for the required dates
      1. Petrel: proof of insurance
         Why: A yacht must be insured for its stay.
         Send: insurance, valid from arrival (2027-01-20) to departure (2027-01-30)
           The one in insurance.txt:1 starts too late, whenever it was issued.
      2. Ann Lee: proof of identity
         Why: Everyone aboard must prove who they are.
         Send: passport, valid on arrival (2027-01-20)
           The one in papers.txt:1 expires on 2020-02-10.
         Or: seafarer's book, valid on arrival (2027-01-20)
          and: letter of employment

    Inconsistent
      3. The insurance in insurance.txt:1 gives different dates for "issued"
         Why: Only one can be right.
         insurance.txt:3 says 2027-01-02.
         insurance.txt:4 says 2027-01-25.
      4. The passport in papers.txt:1 expires before it begins
         Why: One of its dates is wrong.
         papers.txt:4 says issued: 2020-02-11.
         papers.txt:5 says expires: 2020-02-10.

    """
  expect check_seafarers(insurance: insurance, papers: papers)
    == CommandResult { exit_code: 1, stdout: request }
}
