// What the reply says of a form's own dates.
import server/scenarios { CommandResult }
import ./offices { check_petrel, passports }

test "a backdated passport counts from its day of issue, and not before" with scenarios {
  backdated = "valid from: 2027-01-01 / expires: 2037-01-01"
  anns = "form: passport / person: Ann Lee / issued: 2027-01-20 / {backdated}"
  bos = "form: passport / person: Bo Roux / issued: 2027-01-21 / {backdated}"
  request = """
    Port Halcyon
    Request for corrections: Petrel (1 item)

    Expired, or not valid for the required dates
      1. Bo Roux: proof of identity
         Why: Everyone aboard must prove who they are.
         Send: passport, valid on arrival (2027-01-20)
           The one in papers.txt:6 was issued on 2027-01-21.

    """
  expect check_petrel("{anns} / {bos}") == CommandResult { exit_code: 1, stdout: request }
}

test "a passport with two expiry dates isn't also asked when it expires" with scenarios {
  request = """
    Port Halcyon
    Request for corrections: Petrel (2 items)

    Inconsistent
      1. The passport in papers.txt:5 gives different dates for "expires"
         Why: Only one can be right.
         papers.txt:8 says 2030-02-10.
         papers.txt:9 says 2031-02-10.

    Depending on your answers
      2. Bo Roux: proof of identity
         Why: Everyone aboard must prove who they are.
         Send: passport, valid on arrival (2027-01-20)
           The one in papers.txt:5 can't be checked until the dates are settled.

    """
  expect check_petrel("{passports} / expires: 2031-02-10")
    == CommandResult { exit_code: 1, stdout: request }
}
