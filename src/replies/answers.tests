// What the reply says of answers and lines that are missing, blank or unclear.
import server/scenarios { CommandResult }
import ../main { check_files }
import ./offices {
  british_passport, check_customs, check_seafarers, insured, nothing_to_declare, petrel_in_order,
  seafaring,
}

test "two forms that leave an answer out are both named" with scenarios {
  request = """
    Port Halcyon
    Request for corrections: Petrel (1 item)

    Questions
      1. Petrel: How many people are aboard?
         Why: It's a question on the crew list.
         On the arrival notice and the crew list, answer "people aboard:" with a number, such as 3 or 12.5.
         The crew list in crew.txt:1 leaves it out.
         The arrival notice in notice.txt:1 leaves it out.

    """
  expect check_customs("cash: 0.125 / cargo: none / animal: none", "person: Ann Lee")
    == CommandResult { exit_code: 1, stdout: request }
}

test "a form with a blank is named alone, even if it needn't have had the line" with scenarios {
  stdout = check_customs(nothing_to_declare, papers: "{insured} / people aboard:").stdout
  expect stdout.contains(`On the insurance, answer "people aboard:"`)
}

test "a dot between thousands is asked again, and waives no declaration" with scenarios {
  request = """
    Port Halcyon
    Request for corrections: Petrel (2 items)

    Questions
      1. Petrel: How much cash do you carry?
         Why: It decides whether "declaration of cash" applies.
         On the arrival notice, answer "cash:" with a number, such as 3 or 12.5.
         "15.000", in notice.txt:6, could be read two ways. Write 15000 or 15.0000.

    Depending on your answers
      2. Petrel: declaration of cash
         Why: Large sums must be declared.
         Only if: cash is over 10000
         Send: cash declaration

    """
  expect check_customs(nothing_to_declare.replace("500", "15.000"))
    == CommandResult { exit_code: 1, stdout: request }
}

test "a number whose dot couldn't be between thousands is clear" with scenarios {
  cash = each("0.125", "15.00", "1500.000", "15.0000", "015.000", ".125", "15.")
  expect check_customs(nothing_to_declare.replace("500", cash))
    == CommandResult { stdout: petrel_in_order }
}

test "a line that says nothing is ignored below \"none\"" with scenarios {
  request = """
    Port Halcyon
    Request for corrections: Petrel (1 item)

    Questions
      1. Petrel: How many people are aboard?
         Why: It's a question on the crew list.
         On the crew list, answer "people aboard:" with a number, such as 3 or 12.5.
         It's blank in crew.txt:3.

    """
  declared =
    "people aboard: 1 / cash: 1500.000 / cargo: none / goods: N/A / animal: none / species:"
  expect check_customs(declared, "people aboard: / person: Ann Lee")
    == CommandResult { exit_code: 1, stdout: request }
}

test "a line that says something below \"none\" is raised, with what to do about it"
    with scenarios {
  request = """
    Port Halcyon
    Request for corrections: Petrel (2 items)

    Not understood
      1. notice.txt:8: "goods"
         Why: It comes below "cargo: none". Put its own "cargo:" line in place of that, or take it out.
      2. notice.txt:10: "species"
         Why: It comes below "animal: none". Put its own "animal:" line in place of that, or take it out.

    """
  lists = "cargo: none / goods: firearms / animal: none / species: ferret"
  expect check_customs("people aboard: 1 / cash: 500 / {lists}")
    == CommandResult { exit_code: 1, stdout: request }
}

test "a packet with no lists is asked for them, and for the dates that its papers wait for"
    with scenarios {
  request = """
    Port Halcyon
    Request for corrections: Petrel (9 items)

    Questions
      1. Who is aboard?
         Why: The papers that you owe depend on it, and silence isn't taken to mean none.
         On the crew list, give each its own "person:" line.
      2. Which ports have you called at?
         Why: The papers that you owe depend on it, and silence isn't taken to mean none.
         On the arrival notice, give each its own "port:" line, or write "port: none".
      3. Petrel: On what day will you arrive?
         Why: The dates for "proof of insurance" can't be checked without it.
         On the arrival notice or the crew list, answer "arrival:" with a date, as YYYY-MM-DD.
      4. Petrel: On what day will you leave?
         Why: The dates for "proof of insurance" can't be checked without it.
         On the arrival notice, answer "departure:" with a date, as YYYY-MM-DD.

    Depending on your answers
      5. Petrel: proof of insurance
         Why: A yacht must be insured for its stay.
         Send: insurance, valid from arrival to departure
           The one in insurance.txt:1 can't be checked until the dates are settled.
      6. Ann Lee: proof of identity
         Why: Everyone aboard must prove who they are.
         Send: passport, valid on arrival
           The one in papers.txt:1 can't be checked until the dates are settled.
         Or: seafarer's book, valid on arrival
          and: letter of employment
      7. Ann Lee: vaccination
         Why: The yacht has been in a country with yellow fever.
         Only if: for some port, country is Brazil
         Send: yellow fever certificate
      8. Any person not yet listed: proof of identity
         Why: Everyone aboard must prove who they are.
         Send: passport, valid on arrival
         Or: seafarer's book, valid on arrival
          and: letter of employment
      9. Any person not yet listed: vaccination
         Why: The yacht has been in a country with yellow fever.
         Only if: for some port, country is Brazil
         Send: yellow fever certificate

    """
  expect check_files(seafaring, [("insurance.txt", insured), ("papers.txt", british_passport)])
    == CommandResult { exit_code: 1, stdout: request }
}

test "each file, form and line that isn't understood is raised with its own reason" with scenarios {
  papers = """
    Dear Sir / {british_passport} / colour: blue / Yours truly
    form: radio licence / number: 7
    """
  request = """
    Port Halcyon
    Request for corrections: Petrel (5 items)

    Not understood
      1. insurance.txt:5: "vessel"
         Why: A form is for one vessel, and this is for Petrel.
      2. papers.txt
         Why: It doesn't begin with a line such as "form: arrival notice".
      3. papers.txt:7: "colour"
         Why: The passport has no such line. Check the spelling, or put "note:" before it.
      4. papers.txt:8
         Why: Each line has to be "label: answer".
      5. papers.txt:9: form "radio licence"
         Why: The office has no such form, so it wasn't read. It has: arrival notice, crew list, insurance, passport, seafarer's book, letter of employment, yellow fever certificate.

    """
  expect check_seafarers(insurance: "{insured} / vessel: Fulmar", papers: papers)
    == CommandResult { exit_code: 1, stdout: request }
}
