// These tests run the real main on a simulated machine.
import server/scenarios { CommandResult, main_host, run_command, write_file }
import ./office { ann, crew, notice, office_text, with_breaks }
import ./replies/offices {
  anns_passport, check_boat, check_customs, check_petrel, check_stay, customs, halcyon, in_date,
  insured, nothing_to_declare, passports, petrel, petrel_in_order, renewing, with_rex,
  with_shared_visas,
}

// Runs a scene with the requirements in office.txt, and each of these files in the folder boat.
fn with_tool(rules: Str, files: [(Str, Str)], scene: fn()) {
  scenarios.run(main, autostart: false, files: [("office.txt", with_breaks(rules))], () => {
    for (name, lines) in files { write_form(name, lines) }
    scene()
  })
}

fn write_form(name: Str, lines: Str) { write_file("boat/{name}", with_breaks(lines)) }

// Runs the command once.
pub fn check_files(rules: Str, files: [(Str, Str)], options: Str = "") -> CommandResult {
  var outcome = CommandResult {}
  with_tool(rules, files, () => { outcome = run_command("office.txt boat {options}".trim()) })
  outcome
}

// This packet lacks only Ann's passport.
const wren: [(Str, Str)] = [("notice.txt", notice), ("crew.txt", crew)]

pub fn refused(message: Str) -> CommandResult {
  CommandResult { exit_code: 2, stderr: "clearance: {message}\n" }
}

const in_order = "Test Office\nWren: the papers are in order. Nothing more is needed.\n"

test "a packet is refused until it's corrected" with scenarios {
  with_tool(office_text, wren, () => {
    request = """
      Test Office
      Request for corrections: Wren (1 item)

      Missing
        1. Ann: identity
           Why: We need to know who.
           Send: passport, valid from arrival (2027-02-01) to departure + 6 months (2027-08-20)
           Or: book, valid on arrival (2027-02-01)
            and: letter

      """
    expect run_command("office.txt boat") == CommandResult { exit_code: 1, stdout: request }

    write_form("passports/ann.txt", ann)
    expect run_command("office.txt boat") == CommandResult { stdout: in_order }
  })
}

test "one item of any kind keeps a boat from being cleared" with scenarios {
  (lines, title) = each(
    ("{ann} / born:", "Questions"),
    ("{ann} / born: 1980-01-02", "Inconsistent"),
    ("{ann} / hello", "Not understood"),
    (ann.replace("08-20", "08-19"), "Expired, or not valid for the required dates"),
  )
  with_tool(office_text, wren, () => {
    write_form("ann.txt", lines)
    result = run_command("office.txt boat")
    expect result.exit_code == 1
    expect result.stdout.starts_with(
      "Test Office\nRequest for corrections: Wren (1 item)\n\n{title}\n"
    )
  })
}

test "every file is read, however many there are and however deep" with scenarios {
  with_tool(office_text, wren, () => {
    for at in 0..120 {
      write_form("more/{at}.txt", "form: book / person: Ann / hello")
    }

    write_form("z/y/x/w/ann", ann)
    stdout = run_command("office.txt boat").stdout
    expect stdout.starts_with(
      "Test Office\nRequest for corrections: Wren (120 items)\n\nNot understood\n"
    )
    for at in 0..120 { expect stdout.contains(". more/{at}.txt:3\n") }
  })
}

test "--list adds the full list to the reply" with scenarios {
  with_tool(office_text, wren, () => {
    write_form(
      "more.txt",
      "{ann.replace("08-20", "08-19")} / {crew.replace("Ann", "Bo")} / person:",
    )
    list = """

      Full list
        Wren
          received     notice: notice and crew list
        Ann
          out of date  identity: passport, or book and letter
        Bo
          missing      identity: passport, or book and letter
        Any person not yet listed
          undecided    identity: passport, or book and letter

      """
    expect run_command("office.txt boat --list")
      == CommandResult { exit_code: 1, stdout: run_command("office.txt boat").stdout + list }
  })
}

test "hidden files are left out, and one that isn't text is raised" with scenarios {
  with_tool(office_text, wren, () => {
    write_form("ann.txt", ann)
    write_file("boat/.DS_Store", "x")
    write_file("boat/.trash/old.txt", "x")
    write_file("boat/papers/.DS_Store", "x")
    expect run_command("office.txt boat") == CommandResult { stdout: in_order }

    write_file("boat/scan.jpg", [u8(0xff), 0xd8])
    result = run_command("office.txt boat")
    expect result.exit_code == 1
    expect result.stdout.ends_with(
      "1. scan.jpg\n     Why: It isn't a file of plain text, in UTF-8.\n"
    )
  })
}

test "what stops the office from checking isn't blamed on the skipper" with scenarios {
  with_tool(office_text, wren, () => {
    expect run_command("x boat") == refused(`"x": no such file or folder`)
    expect run_command("office.txt tern") == refused(`"tern": no such file or folder`)
    expect run_command("office.txt").exit_code == 2

    // The fake disk denies even a look at the file, so it's the folder's listing that fails.
    main_host().edit_disk(disk => disk.denied = ["boat/crew.txt"])
    expect run_command("office.txt boat") == refused(`"boat": access is denied`)
  })
}

test "a mistake in the requirements is reported with its line" with scenarios {
  with_tool(office_text, wren, () => {
    write_file("office.txt", "office: Test\nhello\n")
    expect run_command("office.txt boat") == refused(`office.txt:2: expected "label: value"`)
  })
}

test "one passport doesn't clear two people" with scenarios {
  request = """
    Port Halcyon
    Request for corrections: Petrel (3 items)

    Missing
      1. Ann Lee: proof of identity
         Why: Everyone aboard must prove who they are.
         Send: passport, valid on arrival (2027-01-20)
      2. Bo Roux: proof of identity
         Why: Everyone aboard must prove who they are.
         Send: passport, valid on arrival (2027-01-20)

    Inconsistent
      3. The passport in papers.txt:1 names more than one person
         Why: It can be the paper of only one, so it counts for none of them.
         papers.txt:2 names Ann Lee.
         papers.txt:6 names Bo Roux.
         Send a separate form for each.

    """
  expect check_petrel("{anns_passport} /  / person: Bo Roux")
    == CommandResult { exit_code: 1, stdout: request }
}

const group_visa = "form: visa / person: Ann Lee / person: Bo Roux / {in_date}"

test "one visa clears two people if the office says that visas are shared" with scenarios {
  expect check_petrel("{passports} / {group_visa}", with_shared_visas("yes"), "Dutch", "Dutch")
    == CommandResult { stdout: petrel_in_order }
  expect check_petrel(passports, with_shared_visas("sometimes"))
    == refused(`office.txt:11: "shared" can only be yes or no`)
}

test "if they aren't, only a visa with one name on it counts" with scenarios {
  anns_visa = "form: visa / person: Ann Lee / person: ANN LEE / {in_date}"
  request = """
    Port Halcyon
    Request for corrections: Petrel (2 items)

    Missing
      1. Bo Roux: permission to enter
         Why: Only our partners' nationals may land freely.
         You told us: nationality is Dutch (crew.txt:7)
         Send: visa, valid on arrival (2027-01-20)

    Inconsistent
      2. The visa in papers.txt:9 names more than one person
         Why: It can be the paper of only one, so it counts for none of them.
         papers.txt:10 names Ann Lee.
         papers.txt:11 names Bo Roux.
         Send a separate form for each.

    """
  papers = "{passports} / {group_visa} / {anns_visa}"
  expect check_petrel(papers, with_shared_visas("no"), "Dutch", "Dutch")
    == CommandResult { exit_code: 1, stdout: request }
}

test "a backdated passport counts from its day of issue, and not before" with scenarios {
  backdated = "valid from: 2027-01-01 / expires: 2037-01-01"
  anns = "form: passport / person: Ann Lee / issued: 2027-01-20 / {backdated}"
  bos = "form: passport / person: Bo Roux / issued: 2027-01-21 / {backdated}"
  request = """
    Port Halcyon
    Request for corrections: Petrel (1 item)

    Expired, or not valid for the required dates
      1. Bo Roux: proof of identity
         Why: Everyone aboard must prove who they are.
         Send: passport, valid on arrival (2027-01-20)
           The one in papers.txt:6 was issued on 2027-01-21.

    """
  expect check_petrel("{anns} / {bos}") == CommandResult { exit_code: 1, stdout: request }
}

fn with_partners(list: Str) -> Text { halcyon.replace("British, French", list) }

test "a list with \"or\" is the office's mistake, and doesn't ask its partners for visas"
    with scenarios {
  list = each("British, Spanish, or French", "British or French")
  expect check_petrel(passports, with_partners(list))
    == refused(`office.txt:27: separate the answers with a comma alone, without "or" or "nor"`)
}

test "an answer can end in those letters, or have \"and\" in it" with scenarios {
  rules = with_partners("Ecuador, Trinidad and Tobago")
  expect check_petrel(passports, rules, "Trinidad and Tobago", "Ecuador")
    == CommandResult { stdout: petrel_in_order }
}

test "a passport with two expiry dates isn't also asked when it expires" with scenarios {
  request = """
    Port Halcyon
    Request for corrections: Petrel (2 items)

    Inconsistent
      1. The passport in papers.txt:5 gives different dates for "expires"
         Why: Only one can be right.
         papers.txt:8 says 2030-02-10.
         papers.txt:9 says 2031-02-10.

    Depending on your answers
      2. Bo Roux: proof of identity
         Why: Everyone aboard must prove who they are.
         Send: passport, valid on arrival (2027-01-20)
           The one in papers.txt:5 can't be checked until the dates are settled.

    """
  expect check_petrel("{passports} / expires: 2031-02-10")
    == CommandResult { exit_code: 1, stdout: request }
}

const expired = "issued: 2020-02-11 / expires: 2026-02-10"

test "a passport with a slip has its dates checked and its answers compared" with scenarios {
  crew_list = "{petrel} / person: Maëlle Roux / nationality: French"
  papers = "form: passport / person: ROUX, Maelle / nationality: Belgian / {expired}"
  request = """
    Port Halcyon
    Request for corrections: Petrel (4 items)

    Expired, or not valid for the required dates
      1. Maëlle Roux: proof of identity
         Why: Everyone aboard must prove who they are.
         Send: passport, valid on arrival (2027-01-20)
           The one in papers.txt:1 expires on 2026-02-10.

    Inconsistent
      2. "Maëlle Roux" and "ROUX, Maelle" may be the same person
         Why: A document counts only for the name that's on it.
         crew.txt:4 says Maëlle Roux.
         papers.txt:2 says ROUX, Maelle.
         If so, correct whichever is wrong. The rest of this reply assumes so.
      3. Maëlle Roux: the answers for "nationality" differ
         Why: Only one can be right.
         crew.txt:5 says French.
         papers.txt:3 says Belgian.

    Depending on your answers
      4. Maëlle Roux: permission to enter
         Why: Only our partners' nationals may land freely.
         Only if: nationality is not British, French
         Send: visa, valid on arrival (2027-01-20)

    """
  expect check_boat(crew_list, papers) == CommandResult { exit_code: 1, stdout: request }
}

test "a good passport with a slip leaves its requirement undecided" with scenarios {
  crew_list = "{petrel} / person: Maëlle Roux / nationality: French"
  papers = "form: passport / person: ROUX, Maelle / {in_date}"
  request = """
    Port Halcyon
    Request for corrections: Petrel (2 items)

    Inconsistent
      1. "Maëlle Roux" and "ROUX, Maelle" may be the same person
         Why: A document counts only for the name that's on it.
         crew.txt:4 says Maëlle Roux.
         papers.txt:2 says ROUX, Maelle.
         If so, correct whichever is wrong. The rest of this reply assumes so.

    Depending on your answers
      2. Maëlle Roux: proof of identity
         Why: Everyone aboard must prove who they are.
         Send: passport, valid on arrival (2027-01-20)
           The one in papers.txt:1 can't count until the names agree.

    Full list
      Maëlle Roux
        undecided    proof of identity: passport

    """
  expect check_boat(crew_list, papers, options: "--list")
    == CommandResult { exit_code: 1, stdout: request }
}

test "a list with a slip in the vessel's name is used, and a form for another vessel isn't"
    with scenarios {
  documents = "document: registration / names: vessel / document: insurance / names: vessel"
  ships_papers = """
    requirement: ship's papers / for: vessel
    reason: A yacht must be registered, and say who is aboard.
    send: registration, valid on arrival / and: crew list
    """
  rules = halcyon.replace("Halcyon\n", "Halcyon / {documents} / {ships_papers}\n")
  crew_list = "{petrel.replace("Petrel", "S/Y Petrel")} / person: Ann Lee / nationality: Dutch"
  papers = """
    form: registration / vessel: Petrel / {in_date}
    form: insurance / vessel: s/y petrel / {in_date}
    form: insurance / vessel: Fulmar / {in_date}
    form: passport / person: Ann Marie Lee / {in_date}
    """
  request = """
    Port Halcyon
    Request for corrections: Petrel (6 items)

    Missing
      1. Ann Lee: permission to enter
         Why: Only our partners' nationals may land freely.
         You told us: nationality is Dutch (crew.txt:5)
         Send: visa, valid on arrival (2027-01-20)

    Inconsistent
      2. "Petrel" and "S/Y Petrel" may be the same vessel
         Why: A document counts only for the name that's on it.
         papers.txt:2 says Petrel.
         crew.txt:2 says S/Y Petrel.
         papers.txt:6 says s/y petrel.
         If so, correct whichever is wrong. The rest of this reply assumes so.
      3. "Ann Lee" and "Ann Marie Lee" may be the same person
         Why: A document counts only for the name that's on it.
         crew.txt:4 says Ann Lee.
         papers.txt:14 says Ann Marie Lee.
         If so, correct whichever is wrong. The rest of this reply assumes so.
      4. The insurance in papers.txt:10 is for Fulmar, and not Petrel
         Why: A form counts only for the vessel that it names, so this one wasn't used.
         Correct the name, or withdraw the form.

    Depending on your answers
      5. Petrel: ship's papers
         Why: A yacht must be registered, and say who is aboard.
         Send: registration, valid on arrival (2027-01-20) - already received, in papers.txt:1
          and: crew list
           The one in crew.txt:1 can't count until the names agree.
      6. Ann Lee: proof of identity
         Why: Everyone aboard must prove who they are.
         Send: passport, valid on arrival (2027-01-20)
           The one in papers.txt:13 can't count until the names agree.

    """
  expect check_boat(crew_list, papers, rules) == CommandResult { exit_code: 1, stdout: request }
}

test "a slip in one name on a shared form doesn't affect the others" with scenarios {
  crew_list =
    "{petrel} / person: Ann Lee / nationality: Dutch / person: Bo Müller / nationality: Dutch"
  papers = """
    {anns_passport}
    form: passport / person: Bo Müller / {in_date}
    form: passport / person: Bo Mueller / {expired}
    form: visa / person: Ann Lee / person: Bo Mueller / {in_date}
    """
  request = """
    Port Halcyon
    Request for corrections: Petrel (2 items)

    Inconsistent
      1. "Bo Müller" and "Bo Mueller" may be the same person
         Why: A document counts only for the name that's on it.
         crew.txt:6 says Bo Müller.
         papers.txt:10 says Bo Mueller.
         papers.txt:15 says Bo Mueller.
         If so, correct whichever is wrong. The rest of this reply assumes so.

    Depending on your answers
      2. Bo Müller: permission to enter
         Why: Only our partners' nationals may land freely.
         You told us: nationality is Dutch (crew.txt:7)
         Send: visa, valid on arrival (2027-01-20)
           The one in papers.txt:13 can't count until the names agree.

    """
  expect check_boat(crew_list, papers, with_shared_visas("yes"))
    == CommandResult { exit_code: 1, stdout: request }
}

const bergs =
  "{petrel} / person: Jan Berg / nationality: British / person: Jon Berg / nationality: British"

const jans_passport = "form: passport / person: Jan Berg / {in_date}"

test "two on the list who have near names don't share a passport" with scenarios {
  request = """
    Port Halcyon
    Request for corrections: Petrel (1 item)

    Missing
      1. Jon Berg: proof of identity
         Why: Everyone aboard must prove who they are.
         Send: passport, valid on arrival (2027-01-20)

    """
  expect check_boat(bergs, jans_passport) == CommandResult { exit_code: 1, stdout: request }
}

test "a name that's near two on the list is of someone unlisted" with scenarios {
  papers = "{jans_passport} / form: passport / person: Berg / nationality: British / {expired}"
  request = """
    Port Halcyon
    Request for corrections: Petrel (3 items)

    Missing
      1. Jon Berg: proof of identity
         Why: Everyone aboard must prove who they are.
         Send: passport, valid on arrival (2027-01-20)

    Inconsistent
      2. The passport in papers.txt:6 names Berg, who isn't on the crew list
         Why: A form counts only for the person that it names, spelled as on the crew list.
         Correct the name, add it to the crew list, or withdraw the form.

    Depending on your answers
      3. Berg (if aboard): proof of identity
         Why: Everyone aboard must prove who they are.
         Send: passport, valid on arrival (2027-01-20)
           The one in papers.txt:5 expires on 2026-02-10.

    """
  expect check_boat(bergs, papers) == CommandResult { exit_code: 1, stdout: request }
}

test "someone unlisted is told what they'd owe, and is left out of the full list" with scenarios {
  crew_list = "{petrel} / person: Ann Lee / nationality: British"
  papers = "{anns_passport} / form: passport / person: Bo Dahl / {expired}"
  request = """
    Port Halcyon
    Request for corrections: Petrel (4 items)

    Inconsistent
      1. The passport in papers.txt:6 names Bo Dahl, who isn't on the crew list
         Why: A form counts only for the person that it names, spelled as on the crew list.
         Correct the name, add it to the crew list, or withdraw the form.

    Questions
      2. Bo Dahl: What is their nationality?
         Why: It decides whether "permission to enter" applies.
         On the crew list, answer "nationality:" with some text.

    Depending on your answers
      3. Bo Dahl (if aboard): proof of identity
         Why: Everyone aboard must prove who they are.
         Send: passport, valid on arrival (2027-01-20)
           The one in papers.txt:5 expires on 2026-02-10.
      4. Bo Dahl (if aboard): permission to enter
         Why: Only our partners' nationals may land freely.
         Only if: nationality is not British, French
         Send: visa, valid on arrival (2027-01-20)

    Full list
      Ann Lee
        received     proof of identity: passport

    """
  expect check_boat(crew_list, papers, options: "--list")
    == CommandResult { exit_code: 1, stdout: request }
}

test "an animal's name can slip too, unless it's short" with scenarios {
  rabies = """
    document: rabies certificate / names: animal
    requirement: protection from rabies / for: animal / reason: The island is free of rabies.
    send: rabies certificate, valid on arrival
    """
  rules = "{halcyon.replace("lists: person", "lists: person, animal")} / {rabies}"
  crew_list = "{petrel} / person: Ann Lee / nationality: British / animal: Biscuit / animal: Rex"
  papers = """
    {anns_passport}
    form: rabies certificate / animal: Bisciut / {in_date}
    form: rabies certificate / animal: Tex / {in_date}
    """
  request = """
    Port Halcyon
    Request for corrections: Petrel (4 items)

    Missing
      1. Rex: protection from rabies
         Why: The island is free of rabies.
         Send: rabies certificate, valid on arrival (2027-01-20)

    Inconsistent
      2. "Biscuit" and "Bisciut" may be the same animal
         Why: A document counts only for the name that's on it.
         crew.txt:6 says Biscuit.
         papers.txt:6 says Bisciut.
         If so, correct whichever is wrong. The rest of this reply assumes so.
      3. The rabies certificate in papers.txt:10 names Tex, who isn't on the crew list
         Why: A form counts only for the animal that it names, spelled as on the crew list.
         Correct the name, add it to the crew list, or withdraw the form.

    Depending on your answers
      4. Biscuit: protection from rabies
         Why: The island is free of rabies.
         Send: rabies certificate, valid on arrival (2027-01-20)
           The one in papers.txt:5 can't count until the names agree.

    """
  expect check_boat(crew_list, papers, rules) == CommandResult { exit_code: 1, stdout: request }
}

test "a policy and its renewal cover a stay between them" with scenarios {
  papers = """
    form: insurance / vessel: Petrel / issued: 2026-01-26 / expires: 2027-01-25

    form: insurance / vessel: Petrel / issued: 2027-01-05 / valid from: 2027-01-26 / expires: 2028-01-25

    form: registration / vessel: Petrel

    form: passport / person: Ann Lee / issued: 2020-02-11 / expires: 2030-02-10
    """
  reply = """
    Port Halcyon
    Petrel: the papers are in order. Nothing more is needed.

    Full list
      Petrel
        received     ship's papers: insurance and registration
      Ann Lee
        received     proof of identity: passport

    """
  expect check_stay(papers, options: "--list") == CommandResult { stdout: reply }
}

test "renewals can come in any order, and overlap" with scenarios {
  papers = """
    form: insurance / vessel: Petrel / issued: 2027-01-05 / valid from: 2027-01-27 / expires: 2027-01-30

    form: insurance / vessel: Petrel / issued: 2026-01-23 / expires: 2027-01-22

    form: insurance / vessel: Petrel / issued: 2027-01-05 / valid from: 2027-01-21 / expires: 2027-01-27

    form: passport / person: Ann Lee / issued: 2020-02-11 / expires: 2030-02-10
    """
  reply = """
    Port Halcyon
    Request for corrections: Petrel (1 item)

    Missing
      1. Petrel: ship's papers
         Why: A yacht must be registered and insured.
         Send: insurance, valid from arrival (2027-01-20) to departure (2027-01-30) - already received, in papers.txt:7, and renewed
          and: registration

    """
  expect check_stay(papers) == CommandResult { exit_code: 1, stdout: reply }
}

test "a renewal that ends too soon leaves each form with its own fault" with scenarios {
  papers = """
    form: insurance / vessel: Petrel / issued: 2026-01-26 / expires: 2027-01-25

    form: insurance / vessel: Petrel / issued: 2027-01-05 / valid from: 2027-01-26 / expires: 2027-01-29

    form: registration / vessel: Petrel

    form: passport / person: Ann Lee / issued: 2020-02-11 / expires: 2030-02-10
    """
  reply = """
    Port Halcyon
    Request for corrections: Petrel (1 item)

    Expired, or not valid for the required dates
      1. Petrel: ship's papers
         Why: A yacht must be registered and insured.
         Send: insurance, valid from arrival (2027-01-20) to departure (2027-01-30)
           The one in papers.txt:1 expires on 2027-01-25.
           The one in papers.txt:6 isn't valid until 2027-01-26 and expires on 2027-01-29.
          and: registration - already received, in papers.txt:12

    """
  expect check_stay(papers) == CommandResult { exit_code: 1, stdout: reply }
}

test "a renewal that might be enough is asked for the date that it leaves out" with scenarios {
  papers = """
    form: insurance / vessel: Petrel / issued: 2026-01-26 / expires: 2027-01-25

    form: insurance / vessel: Petrel / issued: 2027-01-05 / valid from: 2027-01-26

    form: registration / vessel: Petrel

    form: passport / person: Ann Lee / issued: 2020-02-11 / expires: 2030-02-10
    """
  reply = """
    Port Halcyon
    Request for corrections: Petrel (2 items)

    Questions
      1. The insurance in papers.txt:6: When does it expire?
         Why: The dates for "ship's papers" can't be checked without it.
         Answer "expires:" with a date, as YYYY-MM-DD, or with "never".

    Depending on your answers
      2. Petrel: ship's papers
         Why: A yacht must be registered and insured.
         Send: insurance, valid from arrival (2027-01-20) to departure (2027-01-30)
           The one in papers.txt:1 expires on 2027-01-25.
           The one in papers.txt:6 can't be checked until the dates are settled.
          and: registration - already received, in papers.txt:11

    """
  expect check_stay(papers) == CommandResult { exit_code: 1, stdout: reply }
}

test "a booster has no waiting time, but the certificate for the start has" with scenarios {
  papers = """
    form: rabies certificate / animal: Rex / issued: 2024-01-26 / expires: 2027-01-25

    form: rabies certificate / animal: Rex / issued: 2027-01-06 / expires: 2030-01-05

    form: rabies certificate / animal: Biscuit / issued: 2027-01-02 / expires: 2027-01-25

    form: rabies certificate / animal: Biscuit / issued: 2026-12-01 / valid from: 2027-01-26 / expires: 2030-01-05

    form: insurance / vessel: Petrel / issued: 2026-06-01 / expires: 2027-05-31

    form: registration / vessel: Petrel

    form: passport / person: Ann Lee / issued: 2020-02-11 / expires: 2030-02-10
    """
  reply = """
    Port Halcyon
    Request for corrections: Petrel (1 item)

    Expired, or not valid for the required dates
      1. Biscuit: protection from rabies
         Why: The island is free of rabies.
         Send: rabies certificate, valid from arrival (2027-01-20) to departure (2027-01-30), issued on or before arrival - 21 days (2026-12-30)
           The one in papers.txt:11 expires on 2027-01-25 and was issued on 2027-01-02.
           The one in papers.txt:16 isn't valid until 2027-01-26.

    """
  expect check_stay(papers, "animal: Rex / animal: Biscuit")
    == CommandResult { exit_code: 1, stdout: reply }
}

test "one animal's certificate doesn't renew another's" with scenarios {
  papers = """
    form: rabies certificate / animal: Rex / issued: 2024-01-26 / expires: 2027-01-25

    form: rabies certificate / animal: Biscuit / issued: 2026-12-01 / expires: 2029-11-30

    form: insurance / vessel: Petrel / issued: 2026-06-01 / expires: 2027-05-31

    form: registration / vessel: Petrel

    form: passport / person: Ann Lee / issued: 2020-02-11 / expires: 2030-02-10
    """
  reply = """
    Port Halcyon
    Request for corrections: Petrel (1 item)

    Expired, or not valid for the required dates
      1. Rex: protection from rabies
         Why: The island is free of rabies.
         Send: rabies certificate, valid from arrival (2027-01-20) to departure (2027-01-30), issued on or before arrival - 21 days (2026-12-30)
           The one in papers.txt:1 expires on 2027-01-25.

    """
  expect check_stay(papers, "animal: Rex / animal: Biscuit")
    == CommandResult { exit_code: 1, stdout: reply }
}

test "two passports don't cover a stay between them" with scenarios {
  papers = """
    form: passport / person: Ann Lee / issued: 2017-01-26 / expires: 2027-01-25

    form: passport / person: Ann Lee / issued: 2027-01-05 / valid from: 2027-01-26 / expires: 2037-01-25

    form: insurance / vessel: Petrel / issued: 2026-06-01 / expires: 2027-05-31

    form: registration / vessel: Petrel
    """
  reply = """
    Port Halcyon
    Request for corrections: Petrel (1 item)

    Expired, or not valid for the required dates
      1. Ann Lee: proof of identity
         Why: Everyone aboard must prove who they are.
         Send: passport, valid from arrival (2027-01-20) to departure (2027-01-30)
           The one in papers.txt:1 expires on 2027-01-25.
           The one in papers.txt:6 isn't valid until 2027-01-26.

    """
  expect check_stay(papers) == CommandResult { exit_code: 1, stdout: reply }
}

test "any other word than yes or no on renewing is the office's mistake" with scenarios {
  expect check_boat(petrel, anns_passport, renewing.replace("renewable: yes", "renewable: yearly"))
    == refused(`office.txt:13: "renewable" can only be yes or no`)
}

test "a condition that can never hold is the office's mistake, and clears no dog" with scenarios {
  (condition, line) = each(("is dog\n  and: species is cat", 57), ("is not dog, cat, bird", 56))
  message = `this can never hold, as it leaves no choice for "species": `
    + `put each alternative on its own "or when:" line`
  expect check_customs(with_rex, rules: customs.replace("is dog, cat", condition))
    == refused("office.txt:{line}: {message}")
}

test "a dot between thousands is asked again, and waives no declaration" with scenarios {
  request = """
    Port Halcyon
    Request for corrections: Petrel (2 items)

    Questions
      1. Petrel: How much cash do you carry?
         Why: It decides whether "declaration of cash" applies.
         On the arrival notice, answer "cash:" with a number, such as 3 or 12.5.
         "15.000", in notice.txt:6, could be read two ways. Write 15000 or 15.0000.

    Depending on your answers
      2. Petrel: declaration of cash
         Why: Large sums must be declared.
         Only if: cash is over 10000
         Send: cash declaration

    """
  expect check_customs(nothing_to_declare.replace("500", "15.000"))
    == CommandResult { exit_code: 1, stdout: request }
}

test "in the requirements, it's the office's mistake" with scenarios {
  (right, wrong, line) = each(
    ("over 10000", "over 10.000", 51),
    ("cash do you carry?", "cash do you carry?\n  must be: at most 10.000", 36),
  )
  expect check_customs(nothing_to_declare, rules: customs.replace(right, wrong))
    == refused("office.txt:{line}: \"10.000\" could be read two ways: write 10000 or 10.0000")
}

test "other numbers with a dot are clear" with scenarios {
  cash = each("0.125", "15.00", "1500.000", "15.0000", "015.000", ".125", "15.")
  expect check_customs(nothing_to_declare.replace("500", cash))
    == CommandResult { stdout: petrel_in_order }
}

test "two forms that leave an answer out are both named" with scenarios {
  request = """
    Port Halcyon
    Request for corrections: Petrel (1 item)

    Questions
      1. Petrel: How many people are aboard?
         Why: It's a question on the crew list.
         On the arrival notice and the crew list, answer "people aboard:" with a number, such as 3 or 12.5.
         The crew list in crew.txt:1 leaves it out.
         The arrival notice in notice.txt:1 leaves it out.

    """
  expect check_customs("cash: 0.125 / cargo: none / animal: none", "person: Ann Lee")
    == CommandResult { exit_code: 1, stdout: request }
}

test "a form with a blank is named alone, even if it needn't have had the line" with scenarios {
  stdout = check_customs(nothing_to_declare, papers: "{insured} / people aboard:").stdout
  expect stdout.contains(`On the insurance, answer "people aboard:"`)
}

test "a line that says nothing is ignored below \"none\"" with scenarios {
  request = """
    Port Halcyon
    Request for corrections: Petrel (1 item)

    Questions
      1. Petrel: How many people are aboard?
         Why: It's a question on the crew list.
         On the crew list, answer "people aboard:" with a number, such as 3 or 12.5.
         It's blank in crew.txt:3.

    """
  declared =
    "people aboard: 1 / cash: 1500.000 / cargo: none / goods: N/A / animal: none / species:"
  expect check_customs(declared, "people aboard: / person: Ann Lee")
    == CommandResult { exit_code: 1, stdout: request }
}

test "one that says something is told what to do about the \"none\"" with scenarios {
  request = """
    Port Halcyon
    Request for corrections: Petrel (2 items)

    Not understood
      1. notice.txt:8: "goods"
         Why: It comes below "cargo: none". Put its own "cargo:" line in place of that, or take it out.
      2. notice.txt:10: "species"
         Why: It comes below "animal: none". Put its own "animal:" line in place of that, or take it out.

    """
  lists = "cargo: none / goods: firearms / animal: none / species: ferret"
  expect check_customs("people aboard: 1 / cash: 500 / {lists}")
    == CommandResult { exit_code: 1, stdout: request }
}

test "a backdated renewal that leaves a gap says when it was issued" with scenarios {
  papers = """
    form: insurance / vessel: Petrel / issued: 2026-01-26 / expires: 2027-01-25

    form: insurance / vessel: Petrel / issued: 2027-01-27 / valid from: 2027-01-26 / expires: 2028-01-25
    """
  request = """
    Port Halcyon
    Request for corrections: Petrel (1 item)

    Expired, or not valid for the required dates
      1. Petrel: proof of insurance
         Why: A yacht must be insured for its stay.
         Send: insurance, valid from arrival (2027-01-20) to departure (2027-01-30)
           The one in papers.txt:1 expires on 2027-01-25.
           The one in papers.txt:6 was issued on 2027-01-27.

    """
  expect check_customs(nothing_to_declare, papers: papers)
    == CommandResult { exit_code: 1, stdout: request }
}

test "a certificate that names its animal twice has one line" with scenarios {
  papers = """
    {insured}

    form: rabies certificate / animal: Rex / animal: Rex / issued: 2025-03-01 / expires: 2026-03-01

    form: rabies certificate / animal: Rex / issued: 2027-01-25 / valid from: 2027-01-22 / expires: 2028-01-21
    """
  request = """
    Port Halcyon
    Request for corrections: Petrel (1 item)

    Expired, or not valid for the required dates
      1. Rex: protection from rabies
         Why: The island is free of rabies.
         You told us: species is dog (notice.txt:9)
         Send: rabies certificate, valid on arrival (2027-01-20)
           The one in papers.txt:6 expires on 2026-03-01.
           The one in papers.txt:12 was issued on 2027-01-25.

    """
  rules = customs.replace("is dog, cat", "is dog, cat\n  and: species is not cat")
  expect check_customs(with_rex, papers: papers, rules: rules)
    == CommandResult { exit_code: 1, stdout: request }
}

test "and it has to answer a question only once" with scenarios {
  rules = customs.replace("names: animal", "names: animal\n  asks: species")
  papers = "{insured} / form: rabies certificate / animal: Rex / animal: Rex / {in_date}"
  expect check_customs(with_rex, papers: papers, rules: rules).stdout
    .ends_with("dog, cat, bird.\n     The rabies certificate in papers.txt:5 leaves it out.\n")
  expect check_customs(with_rex, papers: "{papers} / species: dog", rules: rules)
    == CommandResult { stdout: petrel_in_order }
}
