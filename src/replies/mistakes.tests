// Mistakes in the requirements, which stop the run before there's a reply.
import server/scenarios { CommandResult }
import ../main { refused }
import ./offices {
  anns_passport, check_boat, check_customs, check_petrel, customs, halcyon, nothing_to_declare,
  passports, petrel, petrel_in_order, renewing, with_rex,
}

fn with_partners(list: Str) -> Text { halcyon.replace("British, French", list) }

test "a list with \"or\" is the office's mistake, and doesn't ask its partners for visas"
    with scenarios {
  list = each("British, Spanish, or French", "British or French")
  expect check_petrel(passports, with_partners(list))
    == refused(`office.txt:27: separate the answers with a comma alone, without "or" or "nor"`)
}

test "an answer in an \"is not\" can end in the letters \"or\", or have \"and\" in it"
    with scenarios {
  rules = with_partners("Ecuador, Trinidad and Tobago")
  expect check_petrel(passports, rules, "Trinidad and Tobago", "Ecuador")
    == CommandResult { stdout: petrel_in_order }
}

test "a condition that can never hold is the office's mistake, and clears no dog" with scenarios {
  (condition, line) = each(("is dog\n  and: species is cat", 57), ("is not dog, cat, bird", 56))
  message = `this can never hold, as it leaves no choice for "species": `
    + `put each alternative on its own "or when:" line`
  expect check_customs(with_rex, rules: customs.replace("is dog, cat", condition))
    == refused("office.txt:{line}: {message}")
}

test "a dot between thousands in the requirements is the office's mistake" with scenarios {
  (right, wrong, line) = each(
    ("over 10000", "over 10.000", 51),
    ("cash do you carry?", "cash do you carry?\n  must be: at most 10.000", 36),
  )
  expect check_customs(nothing_to_declare, rules: customs.replace(right, wrong))
    == refused("office.txt:{line}: \"10.000\" could be read two ways: write 10000 or 10.0000")
}

test "\"renewable:\" with any word but yes or no is the office's mistake" with scenarios {
  expect check_boat(petrel, anns_passport, renewing.replace("renewable: yes", "renewable: yearly"))
    == refused(`office.txt:13: "renewable" can only be yes or no`)
}
