// What the reply says of answers and lines that are missing, blank or unclear.
import server/scenarios { CommandResult }
import ./offices { check_customs, insured, nothing_to_declare, petrel_in_order }

test "two forms that leave an answer out are both named" with scenarios {
  request = """
    Port Halcyon
    Request for corrections: Petrel (1 item)

    Questions
      1. Petrel: How many people are aboard?
         Why: It's a question on the crew list.
         On the arrival notice and the crew list, answer "people aboard:" with a number, such as 3 or 12.5.
         The crew list in crew.txt:1 leaves it out.
         The arrival notice in notice.txt:1 leaves it out.

    """
  expect check_customs("cash: 0.125 / cargo: none / animal: none", "person: Ann Lee")
    == CommandResult { exit_code: 1, stdout: request }
}

test "a form with a blank is named alone, even if it needn't have had the line" with scenarios {
  stdout = check_customs(nothing_to_declare, papers: "{insured} / people aboard:").stdout
  expect stdout.contains(`On the insurance, answer "people aboard:"`)
}

test "a dot between thousands is asked again, and waives no declaration" with scenarios {
  request = """
    Port Halcyon
    Request for corrections: Petrel (2 items)

    Questions
      1. Petrel: How much cash do you carry?
         Why: It decides whether "declaration of cash" applies.
         On the arrival notice, answer "cash:" with a number, such as 3 or 12.5.
         "15.000", in notice.txt:6, could be read two ways. Write 15000 or 15.0000.

    Depending on your answers
      2. Petrel: declaration of cash
         Why: Large sums must be declared.
         Only if: cash is over 10000
         Send: cash declaration

    """
  expect check_customs(nothing_to_declare.replace("500", "15.000"))
    == CommandResult { exit_code: 1, stdout: request }
}

test "a number whose dot couldn't be between thousands is clear" with scenarios {
  cash = each("0.125", "15.00", "1500.000", "15.0000", "015.000", ".125", "15.")
  expect check_customs(nothing_to_declare.replace("500", cash))
    == CommandResult { stdout: petrel_in_order }
}

test "a line that says nothing is ignored below \"none\"" with scenarios {
  request = """
    Port Halcyon
    Request for corrections: Petrel (1 item)

    Questions
      1. Petrel: How many people are aboard?
         Why: It's a question on the crew list.
         On the crew list, answer "people aboard:" with a number, such as 3 or 12.5.
         It's blank in crew.txt:3.

    """
  declared =
    "people aboard: 1 / cash: 1500.000 / cargo: none / goods: N/A / animal: none / species:"
  expect check_customs(declared, "people aboard: / person: Ann Lee")
    == CommandResult { exit_code: 1, stdout: request }
}

test "a line that says something below \"none\" is raised, with what to do about it"
    with scenarios {
  request = """
    Port Halcyon
    Request for corrections: Petrel (2 items)

    Not understood
      1. notice.txt:8: "goods"
         Why: It comes below "cargo: none". Put its own "cargo:" line in place of that, or take it out.
      2. notice.txt:10: "species"
         Why: It comes below "animal: none". Put its own "animal:" line in place of that, or take it out.

    """
  lists = "cargo: none / goods: firearms / animal: none / species: ferret"
  expect check_customs("people aboard: 1 / cash: 500 / {lists}")
    == CommandResult { exit_code: 1, stdout: request }
}
