// What the reply says of slips, and of names that are blank or aren't on their list.
import server/scenarios { CommandResult }
import ./offices {
  ann_alone, anns_passport, british_passport, check_boat, check_seafarers, from_vigo, halcyon,
  in_date, petrel, with_shared_visas,
}

const expired = "issued: 2020-02-11 / expires: 2026-02-10"

const bergs =
  "{petrel} / person: Jan Berg / nationality: British / person: Jon Berg / nationality: British"

const jans_passport = "form: passport / person: Jan Berg / {in_date}"

test "a passport with a slip has its dates checked and its answers compared" with scenarios {
  crew_list = "{petrel} / person: Maëlle Roux / nationality: French"
  papers = "form: passport / person: ROUX, Maelle / nationality: Belgian / {expired}"
  request = """
    Port Halcyon
    Request for corrections: Petrel (4 items)

    Expired, or not valid for the required dates
      1. Maëlle Roux: proof of identity
         Why: Everyone aboard must prove who they are.
         Send: passport, valid on arrival (2027-01-20)
           The one in papers.txt:1 expires on 2026-02-10.

    Inconsistent
      2. "Maëlle Roux" and "ROUX, Maelle" may be the same person
         Why: A document counts only for the name that's on it.
         crew.txt:4 says Maëlle Roux.
         papers.txt:2 says ROUX, Maelle.
         If so, correct whichever is wrong. The rest of this reply assumes so.
      3. Maëlle Roux: the answers for "nationality" differ
         Why: Only one can be right.
         crew.txt:5 says French.
         papers.txt:3 says Belgian.

    Depending on your answers
      4. Maëlle Roux: permission to enter
         Why: Only our partners' nationals may land freely.
         Only if: nationality is not British, French
         Send: visa, valid on arrival (2027-01-20)

    """
  expect check_boat(crew_list, papers) == CommandResult { exit_code: 1, stdout: request }
}

test "a good passport with a slip leaves its requirement undecided" with scenarios {
  crew_list = "{petrel} / person: Maëlle Roux / nationality: French"
  papers = "form: passport / person: ROUX, Maelle / {in_date}"
  request = """
    Port Halcyon
    Request for corrections: Petrel (2 items)

    Inconsistent
      1. "Maëlle Roux" and "ROUX, Maelle" may be the same person
         Why: A document counts only for the name that's on it.
         crew.txt:4 says Maëlle Roux.
         papers.txt:2 says ROUX, Maelle.
         If so, correct whichever is wrong. The rest of this reply assumes so.

    Depending on your answers
      2. Maëlle Roux: proof of identity
         Why: Everyone aboard must prove who they are.
         Send: passport, valid on arrival (2027-01-20)
           The one in papers.txt:1 can't count until the names agree.

    Full list
      Maëlle Roux
        undecided    proof of identity: passport

    """
  expect check_boat(crew_list, papers, options: "--list")
    == CommandResult { exit_code: 1, stdout: request }
}

test "a list with a slip in the vessel's name is used, and a form for another vessel isn't"
    with scenarios {
  documents = "document: registration / names: vessel / document: insurance / names: vessel"
  ships_papers = """
    requirement: ship's papers / for: vessel
    reason: A yacht must be registered, and say who is aboard.
    send: registration, valid on arrival / and: crew list
    """
  rules = halcyon.replace("Halcyon\n", "Halcyon / {documents} / {ships_papers}\n")
  crew_list = "{petrel.replace("Petrel", "S/Y Petrel")} / person: Ann Lee / nationality: Dutch"
  papers = """
    form: registration / vessel: Petrel / {in_date}
    form: insurance / vessel: s/y petrel / {in_date}
    form: insurance / vessel: Fulmar / {in_date}
    form: passport / person: Ann Marie Lee / {in_date}
    """
  request = """
    Port Halcyon
    Request for corrections: Petrel (6 items)

    Missing
      1. Ann Lee: permission to enter
         Why: Only our partners' nationals may land freely.
         You told us: nationality is Dutch (crew.txt:5)
         Send: visa, valid on arrival (2027-01-20)

    Inconsistent
      2. "Petrel" and "S/Y Petrel" may be the same vessel
         Why: A document counts only for the name that's on it.
         papers.txt:2 says Petrel.
         crew.txt:2 says S/Y Petrel.
         papers.txt:6 says s/y petrel.
         If so, correct whichever is wrong. The rest of this reply assumes so.
      3. "Ann Lee" and "Ann Marie Lee" may be the same person
         Why: A document counts only for the name that's on it.
         crew.txt:4 says Ann Lee.
         papers.txt:14 says Ann Marie Lee.
         If so, correct whichever is wrong. The rest of this reply assumes so.
      4. The insurance in papers.txt:10 is for Fulmar, and not Petrel
         Why: A form counts only for the vessel that it names, so this one wasn't used.
         Correct the name, or withdraw the form.

    Depending on your answers
      5. Petrel: ship's papers
         Why: A yacht must be registered, and say who is aboard.
         Send: registration, valid on arrival (2027-01-20) - already received, in papers.txt:1
          and: crew list
           The one in crew.txt:1 can't count until the names agree.
      6. Ann Lee: proof of identity
         Why: Everyone aboard must prove who they are.
         Send: passport, valid on arrival (2027-01-20)
           The one in papers.txt:13 can't count until the names agree.

    """
  expect check_boat(crew_list, papers, rules) == CommandResult { exit_code: 1, stdout: request }
}

test "a slip in one name on a shared form doesn't affect the others" with scenarios {
  crew_list =
    "{petrel} / person: Ann Lee / nationality: Dutch / person: Bo Müller / nationality: Dutch"
  papers = """
    {anns_passport}
    form: passport / person: Bo Müller / {in_date}
    form: passport / person: Bo Mueller / {expired}
    form: visa / person: Ann Lee / person: Bo Mueller / {in_date}
    """
  request = """
    Port Halcyon
    Request for corrections: Petrel (2 items)

    Inconsistent
      1. "Bo Müller" and "Bo Mueller" may be the same person
         Why: A document counts only for the name that's on it.
         crew.txt:6 says Bo Müller.
         papers.txt:10 says Bo Mueller.
         papers.txt:15 says Bo Mueller.
         If so, correct whichever is wrong. The rest of this reply assumes so.

    Depending on your answers
      2. Bo Müller: permission to enter
         Why: Only our partners' nationals may land freely.
         You told us: nationality is Dutch (crew.txt:7)
         Send: visa, valid on arrival (2027-01-20)
           The one in papers.txt:13 can't count until the names agree.

    """
  expect check_boat(crew_list, papers, with_shared_visas("yes"))
    == CommandResult { exit_code: 1, stdout: request }
}

test "an animal's name can slip too, unless it's short" with scenarios {
  rabies = """
    document: rabies certificate / names: animal
    requirement: protection from rabies / for: animal / reason: The island is free of rabies.
    send: rabies certificate, valid on arrival
    """
  rules = "{halcyon.replace("lists: person", "lists: person, animal")} / {rabies}"
  crew_list = "{petrel} / person: Ann Lee / nationality: British / animal: Biscuit / animal: Rex"
  papers = """
    {anns_passport}
    form: rabies certificate / animal: Bisciut / {in_date}
    form: rabies certificate / animal: Tex / {in_date}
    """
  request = """
    Port Halcyon
    Request for corrections: Petrel (4 items)

    Missing
      1. Rex: protection from rabies
         Why: The island is free of rabies.
         Send: rabies certificate, valid on arrival (2027-01-20)

    Inconsistent
      2. "Biscuit" and "Bisciut" may be the same animal
         Why: A document counts only for the name that's on it.
         crew.txt:6 says Biscuit.
         papers.txt:6 says Bisciut.
         If so, correct whichever is wrong. The rest of this reply assumes so.
      3. The rabies certificate in papers.txt:10 names Tex, who isn't on the crew list
         Why: A form counts only for the animal that it names, spelled as on the crew list.
         Correct the name, add it to the crew list, or withdraw the form.

    Depending on your answers
      4. Biscuit: protection from rabies
         Why: The island is free of rabies.
         Send: rabies certificate, valid on arrival (2027-01-20)
           The one in papers.txt:5 can't count until the names agree.

    """
  expect check_boat(crew_list, papers, rules) == CommandResult { exit_code: 1, stdout: request }
}

test "two on the list who have near names don't share a passport" with scenarios {
  request = """
    Port Halcyon
    Request for corrections: Petrel (1 item)

    Missing
      1. Jon Berg: proof of identity
         Why: Everyone aboard must prove who they are.
         Send: passport, valid on arrival (2027-01-20)

    """
  expect check_boat(bergs, jans_passport) == CommandResult { exit_code: 1, stdout: request }
}

test "a name that's near two on the list is of someone unlisted" with scenarios {
  papers = "{jans_passport} / form: passport / person: Berg / nationality: British / {expired}"
  request = """
    Port Halcyon
    Request for corrections: Petrel (3 items)

    Missing
      1. Jon Berg: proof of identity
         Why: Everyone aboard must prove who they are.
         Send: passport, valid on arrival (2027-01-20)

    Inconsistent
      2. The passport in papers.txt:6 names Berg, who isn't on the crew list
         Why: A form counts only for the person that it names, spelled as on the crew list.
         Correct the name, add it to the crew list, or withdraw the form.

    Depending on your answers
      3. Berg (if aboard): proof of identity
         Why: Everyone aboard must prove who they are.
         Send: passport, valid on arrival (2027-01-20)
           The one in papers.txt:5 expires on 2026-02-10.

    """
  expect check_boat(bergs, papers) == CommandResult { exit_code: 1, stdout: request }
}

test "someone unlisted is told what they'd owe, and is left out of the full list" with scenarios {
  crew_list = "{petrel} / person: Ann Lee / nationality: British"
  papers = "{anns_passport} / form: passport / person: Bo Dahl / {expired}"
  request = """
    Port Halcyon
    Request for corrections: Petrel (4 items)

    Inconsistent
      1. The passport in papers.txt:6 names Bo Dahl, who isn't on the crew list
         Why: A form counts only for the person that it names, spelled as on the crew list.
         Correct the name, add it to the crew list, or withdraw the form.

    Questions
      2. Bo Dahl: What is their nationality?
         Why: It decides whether "permission to enter" applies.
         On the crew list, answer "nationality:" with some text.

    Depending on your answers
      3. Bo Dahl (if aboard): proof of identity
         Why: Everyone aboard must prove who they are.
         Send: passport, valid on arrival (2027-01-20)
           The one in papers.txt:5 expires on 2026-02-10.
      4. Bo Dahl (if aboard): permission to enter
         Why: Only our partners' nationals may land freely.
         Only if: nationality is not British, French
         Send: visa, valid on arrival (2027-01-20)

    Full list
      Ann Lee
        received     proof of identity: passport

    """
  expect check_boat(crew_list, papers, options: "--list")
    == CommandResult { exit_code: 1, stdout: request }
}

test "someone listed twice is counted twice, and a skipper who isn't listed is raised"
    with scenarios {
  declared = from_vigo.replace("Ann Lee", "Bo Dahl")
  request = """
    Port Halcyon
    Request for corrections: Petrel (3 items)

    Inconsistent
      1. Ann Lee is listed 2 times
         Why: Papers go by name, and one paper can't count for two.
         It's in crew.txt:4.
         It's in crew.txt:5.
         List each once. If two share a name, tell them apart on every form, as by "Jr".
      2. The count of people doesn't match the crew list
         Why: Each one that's counted has to be listed, and each one that's listed has to be counted.
         notice.txt:6 says people aboard: 1.
         The crew list has 2: Ann Lee, ANN LEE.
      3. Petrel: "skipper" is Bo Dahl, but the crew list has no such person
         Why: A name has to be the same on every form.
         Correct it in notice.txt:5, or on the crew list.

    """
  expect check_seafarers(declared, "{ann_alone} / person: ANN LEE")
    == CommandResult { exit_code: 1, stdout: request }
}

test "a paper with a blank name, or with none, is asked whom it names and makes nobody unlisted"
    with scenarios {
  papers = """
    {british_passport}
    form: passport / person: ? / nationality: Dutch / nationality: Danish
    form: passport
    form: seafarer's book / person: Bo Dahl / issued: 2020-02-11 / expires: never
    """
  request = """
    Port Halcyon
    Request for corrections: Petrel (5 items)

    Inconsistent
      1. The seafarer's book in papers.txt:12 names Bo Dahl, who isn't on the crew list
         Why: A form counts only for the person that it names, spelled as on the crew list.
         Correct the name, add it to the crew list, or withdraw the form.
      2. The person in papers.txt:7: the answers for "nationality" differ
         Why: Only one can be right.
         papers.txt:8 says Dutch.
         papers.txt:9 says Danish.

    Questions
      3. The passport in papers.txt:7: Which person is meant?
         Why: A form counts only for the person that it names.
         Answer "person:" with the name.
      4. The passport in papers.txt:10: Which person is meant?
         Why: A form counts only for the person that it names.
         Answer "person:" with the name.

    Depending on your answers
      5. Bo Dahl (if aboard): proof of identity
         Why: Everyone aboard must prove who they are.
         Send: passport, valid on arrival (2027-01-20)
         Or: seafarer's book, valid on arrival (2027-01-20) - already received, in papers.txt:11
          and: letter of employment

    """
  expect check_seafarers(papers: papers) == CommandResult { exit_code: 1, stdout: request }
}
