# Yacht clearance packet checker

Works out which papers an arriving yacht owes under an office's own requirements, and prints one
request for all that's missing, expired, inconsistent or unanswered, with the reason for each item.

    stet build                                             # writes tmp/main
    tmp/main example/office.txt example/sea-wren           # five corrections
    tmp/main example/office.txt example/petrel --list      # in order, with the boat's full list

The first prints [this reply](example/sea-wren-reply.txt). The command exits with 0 if the papers
are in order, 1 if they aren't, 2 if the requirements have a mistake or a file can't be opened, and
3 if the reply couldn't be written.

## A skipper's folder

The folder, with any folders in it, holds text files of `label: answer` lines. Each form begins with
a `form:` line, and a file can hold several. Dates are YYYY-MM-DD.

    form: crew list
    vessel: Petrel
    arrival: 2027-01-20
    person: Maëlle Roux
    nationality: French

    form: passport
    person: Maëlle Roux
    issued: 2020-02-11
    expires: 2030-02-10

- `vessel:`, `person:`, `animal:`, `port:` and `cargo:` give a name. An answer belongs to the
  nearest name of its kind above it. For an empty list, write `animal: none`, `port: none` or
  `cargo: none`. Below that, an answer of that kind with no name to belong to is ignored if it's
  empty or says just `-`, `n/a` or `none`, in any capitals. Any other is raised as not understood.
- A number has no separator between thousands, and a dot for its decimal point. One with one to
  three digits before its dot, the first not 0, and exactly three after it, could be read two ways.
  So `15.000` is asked again, as `15,000` is: write `15000` or `15.0000`. Others, such as `0.125`,
  `15.00` and `1500.000`, are clear.
- Any form can have `issued:`, `expires:` (which may be `never`), and `valid from:` if that's not
  the day of issue. A document is valid on both its first day and its last. One that's backdated
  counts only from its day of issue.
- A form is for one person, one animal or one of each, unless the office says that its document is
  shared. One that names more is raised, and counts for nobody, nor for the vessel. A list can have
  any number.
- `note:` lines, and lines that begin with `#`, are ignored.

### When a document is renewed during the stay

If the office says that a document is [renewable](#an-offices-requirements), and it has to be
`valid from` one date `to` another, one form may cover the start and its renewal the end.

    document: insurance
      names: vessel
      renewable: yes

A renewal is just another form of that document for the same holder. These two cover a stay from 20
to 30 January:

    form: insurance
    vessel: Petrel
    issued: 2026-01-26
    expires: 2027-01-25

    form: insurance
    vessel: Petrel
    issued: 2027-01-05
    valid from: 2027-01-26
    expires: 2028-01-25

If the requirement still lacked another document, its item would say:

    Send: insurance, valid from arrival (2027-01-20) to departure (2027-01-30) - already received, in papers.txt:1, and renewed

- There may be several renewals, in any order. They may overlap, but mustn't leave a day uncovered.
- Any `issued` dates that the requirement gives are for the form that covers the start. So a rabies
  booster has no waiting time.
- If a renewal might be enough, but leaves out a date, that date is asked for, and the item goes
  under "Depending on your answers".

### When a name is wrong

A **slip** is a form's vessel name that's near the packet's, or a person's or animal's name that
isn't on its list and is near exactly one name there. If that passport said `person: ROUX, Maelle`,
the reply would have these:

    Inconsistent
      1. "Maëlle Roux" and "ROUX, Maelle" may be the same person
         Why: A document counts only for the name that's on it.
         crew.txt:4 says Maëlle Roux.
         papers.txt:2 says ROUX, Maelle.
         If so, correct whichever is wrong. The rest of this reply assumes so.

    Depending on your answers
      2. Maëlle Roux: proof of identity
         Why: Everyone aboard must prove who they are.
         Send: passport, valid on arrival (2027-01-20)
           The one in papers.txt:1 can't count until the names agree.

The form's answers, lists and dates are checked as if the name were right, so an expired passport
comes up in the same reply. But it isn't that person's paper until the name is corrected, and after
a slip in the vessel's name it's nobody's.

Leaving aside capitals and accents, and reading punctuation as spaces, two names are **near** if
every word of one is in the other, as with "Petrel" and "S/Y Petrel". They're also near if both have
five characters or more, and they differ by one that's added, dropped or changed, or by two
neighbors that are swapped. That's the limit: "A. Lee" isn't near "Ann Lee", nor is "Tex" near
"Rex". Ports, cargo, and answers that are names, such as the skipper's, have no slips.

Any other person or animal who isn't on a list that was given is **unlisted**. They're raised as
inconsistent, and what they'd owe comes last in the reply, as "Bo Dahl (if aboard): proof of
identity". They make nobody else owe anything, and `--list` leaves them out.

## An office's requirements

These are one file in the same style. [example/office.txt](example/office.txt) is a full one.

    office: Port Halcyon

    document: crew list
      names: vessel
      lists: person
      asks: arrival, nationality
    document: passport
      names: person
    document: visa
      names: person

    question: arrival
      about: vessel
      answer: date
      ask: On what day will you arrive?
    question: nationality
      about: person
      answer: text
      ask: What is their nationality?

    requirement: permission to enter
      for: person
      when: nationality is not British
      reason: Only our own nationals may land freely.
      send: passport, valid from arrival to arrival + 6 months
      or send: passport, valid on arrival
      and: visa, valid on arrival

| Section | Line | Meaning |
|-|-|-|
| `document:` | `names:` | Whose paper it is: any of vessel, person and animal |
| | `shared:` | `yes` if one form can be for several people or animals, as a group visa is. It's `no` if left out |
| | `renewable:` | `yes` if a form and its renewals can cover `valid from DATE to DATE` between them. It's `no` if left out |
| | `lists:` | It's the boat's list of any of person, animal, port and cargo |
| | `asks:` | The questions that it has to answer |
| | `ignores:` | Other labels that it may have |
| `question:` | `about:` | vessel, person, animal, port or cargo |
| | `answer:` | `yes or no`, `one of A, B`, `number`, `date` or `text`. Or `person`, `animal`, `port` or `cargo`, for a name that has to be on that list |
| | `ask:` | How the reply words it |
| | `counts:` | It's a head count, which has to match that kind's list |
| | `must be:` | A bound on a number or a date, such as `on or after arrival` |
| `requirement:` | `for:` | Who owes it: the vessel, each person or each animal |
| | `reason:` | Why, for the skipper |
| | `when:`, `or when:` | A condition under which it applies. With none, it always does |
| | `send:`, `or send:` | An accepted alternative |
| | `and:` | One more condition or document for the line above |

- There has to be a question called `arrival`, a date about the vessel.
- A **date** is a date question or a fixed date, with perhaps `+ 6 months` or `- 10 days` (or weeks,
  or years) after it.
- A **condition** is a question and then `is A, B` (any of them) or `is not A, B`. For a number it's
  `is under`, `at most`, `at least` or `over`, and for a date `is before`, `on or before`, `after`
  or `on or after`. Free text takes only `is not`, so that a misspelling can't waive a document.
- A **number** is written as on a form. One that could be read two ways, such as `10.000`, is a
  mistake.
- In an `is not` on free text or on a name, separate the answers with a comma alone. "or" or "nor"
  as a word by itself is a mistake there, so an answer such as "Or Levi" can't be listed. "Ecuador"
  and "Trinidad and Tobago" are fine, and each is one answer.
- A condition about another kind holds if it does of any one, as when a person owes a vaccination
  because of some port. Conditions joined by `and:` have to hold of the same one.
- It's a mistake if a `when:` or `or when:`, with its `and:` lines, leaves no choice for a `one of`
  or `yes or no` question, as `species is dog` and `species is cat` do. It could never hold, and so
  would waive the papers. For either, write `or when:`. Numbers and dates aren't checked so: `cash
  is over 100` with `and: cash is under 50` is accepted, and calls for nothing.
- After a **document**, with commas, come its dates: `valid on DATE`, `valid from DATE to DATE`, and
  `issued` with any of the four words for comparing dates.
- Answers to one question about one person, animal or vessel are compared across all the forms.

## What's proved, and what's tested

The proofs begin at the requirements and the forms as they were read, and end at the text of the
reply. Except under "Slips", they're of the forms with their slips corrected. Where a rule says that
something is raised or asked, it's proved that the reply has an item for it. What that item tells
the skipper, such as which papers to send, is only tested unless the rule says more.

These are proved, for every run that finishes:

- **Nothing is dropped.** Every file that was found is read for forms, and each form, and each item
  for what wasn't understood, is kept.
- **Slips.** A paper counts only for someone whom its form names as it was typed, and only if that
  form names the vessel as it should. Each slip that was found is raised, quoting the lines with
  both spellings. A boat is cleared only on its forms as they were typed, with no slip found.
- **Whose it is.** Each paper belongs to someone whom its form names, and has that form's dates. A
  form that names two people, or two animals, gives no paper unless its document is shared.
  Everyone is judged by all of their own answers, and by nobody else's. A form that should name the
  vessel, and names another or none, gives no paper, list or answer.
- **Who's aboard.** The vessel and everyone who's named on a list are checked. A list is taken to be
  empty only if it says "none", or has head counts that all say so, and never if it's of people.
  While a list isn't given, has a blank name or falls short of a head count, the checker allows for
  someone who's missing from it, as "Any person not yet listed".
- **What's met.** A requirement is met exactly when one alternative is complete: each of its
  documents names that very person, animal or vessel, doesn't rest on a slip, is valid for the
  required dates, by one form or by renewals, and has no date that's blank or is given two ways. An
  extra paper's own dates can't undo that, though its answers can, as when it gives another day of
  departure. No paper is valid before the day of issue that it gives, and a document that's
  accepted for two days doesn't lapse between them.
- **Renewals.** Forms count together exactly when their document is renewable and is needed for a
  span, one that meets the `issued` dates is in force at its start, and some form is in force on
  every day from the earliest required date to the latest. Each has to be the holder's own, with no
  slip and no date that's blank or is given two ways. Any other document is accepted only if one
  form is enough by itself. Making a document renewable never undoes its being accepted.
- **The required dates.** None is dropped. Each is the office's fixed date, or each answer to the
  right question about the right one, moved by the office's days or calendar months.
- **What's waived.** A requirement is waived for someone exactly when each way that it could apply
  is ruled out by clear answers, or by a list's being empty. A blank never rules one out.
- **What's owed.** For everyone who's checked, each requirement is waived, or is met, or has an item
  with their name and the office's reason. So a boat whose reply has no items owes nothing.
- **The unlisted.** Everyone else who has a `person:` or `animal:` line on a form that's used is
  checked by their own answers. For them, each requirement is waived, or is met, or has an "(if
  aboard)" item under "Depending on your answers", and the answers that it waits for are asked.
  Whether a requirement is waived for anyone else doesn't depend on them.
- **Questions.** Each blank answer, date or name on a form is raised as a question. So is each
  answer or name that a form has to give and leaves out, and each list that isn't given. A missing
  answer is also asked for if a requirement that's neither waived nor met takes its dates from it,
  or if the checker is waiting for it to tell whether a requirement applies. For the unlisted, that
  goes only for requirements that they haven't met.
- **Inconsistencies.** These are all raised: different answers to one question about the same
  person, animal or vessel, listed or not; different dates for one line of a form; a form for
  another vessel; an unshared form that names two people or two animals; a name, or an answer that's
  a name, that isn't on a list that was given; a person or animal who's listed twice; a head count
  that differs from its list, or from another head count; and answers that all break a `must be:`.
  That leaves out the answers on a form that should name the vessel, and names another or none.
  What's said of a port or of cargo isn't compared between forms.
- **The reply.** Every item is written out with its reason and its details. If there's an item, the
  heading asks for corrections, and the command doesn't exit with 0. The whole reply is printed,
  or else the command exits with 3.

These are only tested, by examples, against plain models, and with damaged input:

- Finding and reading the files, and raising what isn't understood. That includes telling what's a
  blank, which numbers could be read two ways, which lines below "none" are ignored, which names are
  the same, and which vessel a packet is for.
- Telling which names are near, finding the slips, and reading a form with its corrections.
- That correcting the slips brings up nothing new, and that a slip holds up no paper but those that
  rest on it.
- Reading the requirements, with phrases such as "departure + 6 months". That includes the rule that
  a paper mustn't have expired by the arrival, where the office doesn't say when it has to be valid,
  and refusing a condition that leaves no choice.
- Telling what's certainly owed from what may be, and missing from out of date.
- Asking for a date that a paper needs and leaves out, but not for one that it gives two ways, and
  raising a paper that expires before it begins.
- Telling when renewals might be enough, which of their dates to ask for, and which form is named as
  already received.
- That nothing is raised without cause, so that good papers are cleared.
- How each item is worded and numbered, and the text of `--list`. That includes the forms on which a
  skipper is told to answer, and the day that's given for a paper that starts too late.

A few things are checked as it runs, such as that a requirement refers only to questions that were
declared. Only a bug could fail one, and the command would then exit with 101 and print no reply.

The checker believes what's typed, and doesn't know whether a document is genuine. A packet of 1,000
people takes about a quarter of a second, and one of 20,000 about 40 seconds, even if each has a
slip. Someone unlisted takes as long as someone listed. Disputed dates multiply the time: a packet
of 90 KB that's made to be slow, with 300 people and 1,000 answers to each of two dates, takes 30
seconds. A document that's renewed 100,000 times takes 2 to 8 seconds, though while the arrival
isn't known, 20,000 forms with gaps between them take 5. Each file is read whole into memory.

## Limits

- A paper with no `person:` or `animal:` line at all is asked only whom it names. Once it's named, a
  question that was answered on the list can come again, for that paper.
