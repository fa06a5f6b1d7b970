# Yacht clearance packet checker

This is a command for an island's clearance office. Before a yacht arrives, its skipper sends a
folder of typed forms. The checker works out which papers the boat owes under the office's own
requirements, and compares the names, dates and head counts on the forms. It then prints one request
for everything that's missing, expired, inconsistent or unanswered, with the reason for each item.

## Checking a boat

From the top of this project, build the program. Then give it the office's requirements and a
skipper's folder:

    stet build
    tmp/main example/office.txt example/sea-wren

It prints this reply, which can go back to the skipper as it is:

    Port Halcyon Clearance Office
    Request for corrections: Sea Wren (5 items)

    Missing
      1. Biscuit: protection from rabies
         Why: The island is free of rabies.
         You told us: species is dog (animals.txt:5)
         Send: rabies certificate, valid from arrival (2027-02-01) to departure (2027-02-20), issued on or before arrival - 21 days (2027-01-11)
         Or: quarantine booking

    Expired, or not valid for the required dates
      2. João Reis: proof of identity
         Why: Everyone aboard must prove who they are.
         Send: passport, valid from arrival (2027-02-01) to departure + 6 months (2027-08-20)
           The one in passports.txt:8 expires on 2027-05-10.
         Or: seafarer's book, valid from arrival (2027-02-01) to departure (2027-02-20)
          and: letter of employment

    Inconsistent
      3. Ann Lee: the answers for "date of birth" differ
         Why: Only one can be right.
         crew.txt:6 says 1979-04-12.
         passports.txt:3 says 1979-12-04.

    Questions
      4. flare gun: What kind of goods are these?
         Why: It decides whether "permission for firearms" applies.
         On the arrival notice, answer "goods:" with one of stores, firearms, other.
         It's blank in notice.txt:15.

    Depending on your answers
      5. Sea Wren: permission for firearms
         Why: Firearms may be carried in our waters only under a permit.
         Only if: for some cargo, goods is firearms
         Send: firearm permit, valid from arrival (2027-02-01) to departure (2027-02-20)

The folder example/petrel is of a boat whose papers are in order. Add `--list` to the command to see
a boat's full list of papers too, with those that were received.

The command exits with 0 if the papers are in order, and with 1 if they aren't. It exits with 2 if
the requirements have a mistake or a file can't be opened, and with 3 if the reply couldn't be
written.

Before you rely on it, read its [limits](#limits).

## An office's requirements

An office writes its requirements in one text file of `label: value` lines. The file says which
**documents** there are, which **questions** their forms ask, and which **requirements** call for
them. This small office wants a passport from everyone, and more from foreigners.
[example/office.txt](example/office.txt) is a full one.

    office: Port Halcyon

    document: crew list
      names: vessel
      lists: person
      asks: arrival, nationality
    document: passport
      names: person
    document: visa
      names: person
    document: seafarer's book
      names: person
    document: letter of employment
      names: person, vessel

    question: arrival
      about: vessel
      answer: date
      ask: On what day will you arrive?
    question: nationality
      about: person
      answer: text
      ask: What is their nationality?

    requirement: proof of identity
      for: person
      reason: Everyone aboard must prove who they are.
      send: passport, valid on arrival
    requirement: permission to enter
      for: person
      when: nationality is not British, French
      reason: Only our partners' nationals may land freely.
      send: visa, valid from arrival to arrival + 3 months
      or send: seafarer's book, valid on arrival
      and: letter of employment

| Section | Line | Meaning |
|-|-|-|
| `document:` | `names:` | Whose paper it is: one or more of vessel, person and animal. Each form has to name all that are given |
| | `shared:` | `yes` if one form can be for several people or animals, as a group visa is. It's `no` if left out |
| | `renewable:` | `yes` if a form and its renewals can cover `valid from DATE to DATE` between them. It's `no` if left out |
| | `lists:` | It's the boat's list of any of person, animal, port and cargo |
| | `asks:` | The questions that it has to answer |
| | `ignores:` | Other labels that it may have |
| `question:` | `about:` | vessel, person, animal, port or cargo |
| | `answer:` | `yes or no`, `one of A, B`, `number`, `date` or `text`. Or `person`, `animal`, `port` or `cargo`, for a name that has to be on that list |
| | `ask:` | How the reply words it |
| | `counts:` | It's a head count, which has to match that kind's list |
| | `must be:` | A bound on a number or a date, such as `on or after arrival` |
| `requirement:` | `for:` | Who owes it: the vessel, each person or each animal |
| | `reason:` | Why, for the skipper |
| | `when:`, `or when:` | A condition under which it applies. With none, it always does |
| | `send:`, `or send:` | An accepted alternative |
| | `and:` | One more condition or document for the line above |

- There has to be a question called `arrival`, a date about the vessel.
- A **date** is a date question or a fixed date, with perhaps `+ 6 months` or `- 10 days` (or weeks,
  or years) after it.
- A **condition** is a question and then `is A, B` (any of them) or `is not A, B` (any other
  answer). But if "not A" is itself one of the question's choices, `is not A` means that choice.
  For a number it's `is under`, `at most`, `at least` or `over`, and for a date `is before`, `on or
  before`, `after` or `on or after`. Free text takes only `is not`, so that a misspelling can't
  waive a document.
- A **number** is written as on a form. One that could be read two ways, such as `10.000`, is a
  mistake.
- In an `is not` on free text or on a name, separate the answers with a comma alone. "or" or "nor"
  as a word by itself is a mistake there, so an answer such as "Or Levi" can't be listed. "Ecuador"
  and "Trinidad and Tobago" are fine, and each is one answer.
- A condition about another kind holds if it does of any one, as when a person owes a vaccination
  because of some port. Conditions joined by `and:` have to hold of the same one.
- It's a mistake if a `when:` or `or when:`, with its `and:` lines, leaves no choice for a `one of`
  or `yes or no` question, as `species is dog` and `species is cat` do. It could never hold, and so
  would waive the papers. To call for them in either case, write `or when:`.
- After a **document**, with commas, come its dates: `valid on DATE`, `valid from DATE to DATE`, and
  `issued` with any of the four words for comparing dates.
- Answers to one question about one person, animal or vessel are compared across all the forms.

## A skipper's folder

The folder, with any folders in it, holds text files in the same style. Each form begins with a
`form:` line that names its document, and a file can hold several. Dates are YYYY-MM-DD. Petrel's
papers are in order for the small office above if she sends this as crew.txt:

    form: crew list
    vessel: Petrel
    arrival: 2027-01-20
    person: Maëlle Roux
    nationality: French

and this as papers.txt:

    form: passport
    person: Maëlle Roux
    issued: 2020-02-11
    expires: 2030-02-10

- `vessel:`, `person:`, `animal:`, `port:` and `cargo:` give a name. An answer belongs to the
  nearest name of its kind above it. For an empty list, write `animal: none`, `port: none` or
  `cargo: none`. Below that, an answer of that kind with no name to belong to is ignored if it's
  empty or says just `-`, `n/a` or `none`, in any capitals. Any other is raised as not understood.
- A number has no separator between thousands, and a dot for its decimal point. One with one to
  three digits before its dot, the first not 0, and exactly three after it, could be read two ways.
  So `15.000` is asked again, as `15,000` is: write `15000` or `15.0000`. Others, such as `0.125`,
  `15.00` and `1500.000`, are clear.
- Any form can have `issued:`, `expires:` (which may be `never`), and `valid from:` if that's not
  the day of issue. A document is valid on both its first day and its last. One that's backdated
  counts only from its day of issue.
- A form is for one person, one animal or one of each, unless the office says that its document is
  shared. One that names more is raised, and counts for nobody, nor for the vessel. A list can have
  any number.
- A line that begins with `#` is ignored anywhere. A `note:` line is ignored inside a form, but one
  above a file's first form is raised as not understood.

### When a document is renewed during the stay

If the office says that a document is [renewable](#an-offices-requirements), and it has to be
`valid from` one date `to` another, one form may cover the start and its renewal the end.

    document: insurance
      names: vessel
      renewable: yes

A renewal is just another form of that document for the same holder. These two cover a stay from 20
to 30 January:

    form: insurance
    vessel: Petrel
    issued: 2026-01-26
    expires: 2027-01-25

    form: insurance
    vessel: Petrel
    issued: 2027-01-05
    valid from: 2027-01-26
    expires: 2028-01-25

If the requirement still lacked another document, its item would say:

    Send: insurance, valid from arrival (2027-01-20) to departure (2027-01-30) - already received, in papers.txt:1, and renewed

- There may be several renewals, in any order. They may overlap, but mustn't leave a day uncovered.
- Any `issued` dates that the requirement gives are for the form that covers the start. So a rabies
  booster has no waiting time.
- If a renewal might be enough, but leaves out a date, that date is asked for, and the item goes
  under "Depending on your answers".

### When a name is wrong

A **slip** is a form's vessel name that's near the packet's, or a person's or animal's name that
isn't on its list and is near exactly one name there. If Petrel's passport said `person: ROUX,
Maelle`, the reply would have these two items:

    Inconsistent
      1. "Maëlle Roux" and "ROUX, Maelle" may be the same person
         Why: A document counts only for the name that's on it.
         crew.txt:4 says Maëlle Roux.
         papers.txt:2 says ROUX, Maelle.
         If so, correct whichever is wrong. The rest of this reply assumes so.

    Depending on your answers
      2. Maëlle Roux: proof of identity
         Why: Everyone aboard must prove who they are.
         Send: passport, valid on arrival (2027-01-20)
           The one in papers.txt:1 can't count until the names agree.

The form's answers, lists and dates are checked as if the name were right, so an expired passport
comes up in the same reply. But it isn't that person's paper until the name is corrected, and after
a slip in the vessel's name it's nobody's.

Leaving aside capitals and accents, and reading punctuation as spaces, two names are **near** if
every word of one is in the other, as with "Petrel" and "S/Y Petrel". They're also near if both have
five characters or more, and they differ by one that's added, dropped or changed, or by two
neighbors that are swapped. That's the limit: "A. Lee" isn't near "Ann Lee", nor is "Tex" near
"Rex". Ports, cargo, and answers that are names, such as the skipper's, have no slips.

Any other person or animal who isn't on a list that was given is **unlisted**. They're raised as
inconsistent, and what they'd owe comes last in the reply, as "Bo Dahl (if aboard): proof of
identity". They make nobody else owe anything, and `--list` leaves them out.

## What's proved, and what's tested

What's proved holds for every packet, and what's tested has only been tried on many. In short, once
the requirements and the forms have been read, these are proved:

- A boat isn't cleared while it owes a paper, and a blank answer never waives one.
- A paper counts only for someone whom it names, and only if it's valid for the required dates, by
  itself or with the renewals that the office allows.
- The reply has an item for each requirement that's still owed, for each blank, and for answers on
  this boat's forms that disagree about the same person, animal or vessel.

Reading the files is only tested, and that includes telling what's a blank and which names are the
same or near. The wording of each item is only tested too, and so is the rule that good papers are
cleared. What a boat owes goes by what the office and the skipper typed, so the proofs don't guard
against the [limits](#limits) below. The rest of this section gives the detail.

The proofs begin at the requirements and the forms as they were read, and end at the text of the
reply. Except under "Slips", they're of the forms with their slips corrected. Where a rule says that
something is raised or asked, it's proved that the reply has an item for it. What that item tells
the skipper, such as which papers to send, is only tested unless the rule says more.

These are proved, for every run that finishes:

- **Nothing is dropped.** Every file that was found is read for forms, and each form, and each item
  for what wasn't understood, is kept.
- **Slips.** A paper counts only for someone whom its form names as it was typed, and only if that
  form names the vessel as it should. Each slip that was found is raised, quoting the lines with
  both spellings. A boat is cleared only on its forms as they were typed, with no slip found.
- **Whose it is.** Each paper belongs to someone whom its form names, and has that form's dates. A
  form that names two people, or two animals, gives no paper unless its document is shared.
  Everyone is judged by all of their own answers, and by nobody else's. A form that should name the
  vessel, and names another or none, gives no paper, list or answer.
- **Who's aboard.** The vessel and everyone who's named on a list are checked. A list is taken to be
  empty only if it says "none", or has head counts that all say so, and never if it's of people.
  While a list isn't given, has a blank name or falls short of a head count, the checker allows for
  someone who's missing from it, as "Any person not yet listed".
- **What's met.** A requirement is met exactly when one alternative is complete: each of its
  documents names that very person, animal or vessel, doesn't rest on a slip, is valid for the
  required dates, by one form or by renewals, and has no date that's blank or is given two ways. An
  extra paper's own dates can't undo that, though its answers can, as when it gives another day of
  departure. No paper is valid before the day of issue that it gives, and a document that's
  accepted as valid on two days doesn't lapse between them.
- **Renewals.** Forms count together exactly when their document is renewable and is needed for a
  span, one that meets the `issued` dates is in force at its start, and some form is in force on
  every day from the earliest required date to the latest. Each has to be the holder's own, with no
  slip and no date that's blank or is given two ways. Any other document is accepted only if one
  form is enough by itself. Making a document renewable never undoes its being accepted.
- **The required dates.** None is dropped. Each is the office's fixed date, or each answer to the
  right question about the right one, moved by the office's days or calendar months.
- **What's waived.** A requirement is waived for someone exactly when each way that it could apply
  is ruled out by clear answers, or by a list's being empty. A blank never rules one out.
- **What's owed.** For everyone who's checked, each requirement is waived, or is met, or has an item
  with their name and the office's reason. So a boat whose reply has no items owes nothing.
- **The unlisted.** Everyone else who has a `person:` or `animal:` line on a form that's used is
  checked by their own answers. For them, each requirement is waived, or is met, or has an "(if
  aboard)" item under "Depending on your answers", and the answers that it waits for are asked.
  Whether a requirement is waived for anyone else doesn't depend on them.
- **Questions.** Each blank answer, date or name on a form is raised as a question. So is each
  answer or name that a form has to give and leaves out, and each list that isn't given. A missing
  answer is also asked for if a requirement that's neither waived nor met takes its dates from it,
  or if the checker is waiting for it to tell whether a requirement applies. For the unlisted, that
  goes only for requirements that they haven't met.
- **Inconsistencies.** These are all raised: different answers to one question about the same
  person, animal or vessel, listed or not; different dates for one line of a form; a form for
  another vessel; an unshared form that names two people or two animals; a name, or an answer that's
  a name, that isn't on a list that was given; a person or animal who's listed twice; a head count
  that differs from its list, or from another head count; and answers that all break a `must be:`.
  That leaves out the answers on a form that should name the vessel, and names another or none.
  What's said of a port or of cargo isn't compared between forms.
- **The reply.** Every item is written out with its reason and its details. If there's an item, the
  heading asks for corrections, and the command doesn't exit with 0. The whole reply is printed,
  or else the command exits with 3.

These are only tested, by examples, against plain models, and with damaged input:

- Finding and reading the files, and raising what isn't understood. That includes telling what's a
  blank, which numbers could be read two ways, which lines below "none" are ignored, which names are
  the same, and which vessel a packet is for.
- Telling which names are near, finding the slips, and reading a form with its corrections.
- That correcting the slips brings up nothing new, and that a slip holds up no paper but those that
  rest on it.
- Reading the requirements, with phrases such as "departure + 6 months". That includes the rule that
  a paper mustn't have expired by the arrival, where the office doesn't say when it has to be valid,
  and refusing a condition that leaves no choice.
- Telling what's certainly owed from what may be, and missing from out of date.
- Asking for a date that a paper needs and leaves out, but not for one that it gives two ways, and
  raising a paper that expires before it begins.
- Telling when renewals might be enough, which of their dates to ask for, and which form is named as
  already received.
- That nothing is raised without cause, so that good papers are cleared.
- How each item is worded and numbered, and the text of `--list`. That includes the forms on which a
  skipper is told to answer, and the day that's given for a paper that starts too late.

A few things are checked as it runs, such as that a requirement refers only to questions that were
declared. Only a bug could fail one, and the command would then exit with 101 and print no reply.

## Limits

These can clear a boat with no warning:

1. The checker believes what's typed, and doesn't know whether a document is genuine.
2. With the choices `vaccinated, not vaccinated, overdue`, the condition `is not vaccinated` means
   only the second, so an overdue animal owes nothing.
3. Conditions on a number or a date that can never hold together, such as `cash is over 100` and
   `cash is under 50`, are accepted and call for nothing.
4. A `must be:` is skipped if the date that it's measured from is on a form that wasn't sent.
5. A backdated form that leaves out `issued:` counts from its `valid from:`, so it can close a gap
   in a renewal. The day of issue is asked for only where an `issued` date is required of that form.
6. A limit on a form's age goes only for the one that covers the start, so an older form can serve
   as its "renewal".
7. An expired paper's answers are still used and compared, so an expired passport's nationality can
   waive a visa.
8. Not knowing can pass for an answer, as `microchip: not yet known` does. If the office offers
   "unknown" as a choice, that answer can waive a paper.
9. What's said of a port or of cargo isn't compared between forms. Two entries for Funchal are taken
   as two calls, even if they put it in different countries.
10. An office can't have the last port, or the date of its clearance, checked against the days on
    which the boat left each port.
11. An office can't say that answers have to differ, so two dogs can have one microchip.

These can turn good papers away, or need a second reply:

12. A corrected list that's left beside the old one is read as a second page. So those on both are
    listed twice, and anyone who was taken off is still aboard. Take the old one out.
13. A `note:` above a file's first form is raised as not understood.
14. Only a comma separates answers in a list. `one of dog, bird or other` refuses "bird", and `is
    not British, Spanish and French` asks the French for visas. The same goes for a slash, a
    semicolon, "and/or", a second "not", and a full stop or a `#` comment at the end.
15. A question has one true answer for each person, animal or vessel. So two passports with
    different nationalities are inconsistent, as are a policy and its renewal with different
    numbers, if the office asks for those.
16. A document can't be for either a person or an animal. With `names: person, animal`, each form
    has to name one of each, and `animal: none` there is taken for an animal's name.
17. An office can ask for a paper that can't exist. With `issued after arrival` alone, the paper
    also has to be in force on arrival.
18. A booster is held to the waiting time if the old certificate expires before the day of arrival,
    even with no lapse between them.
19. Disputed answers are judged one condition at a time. So a paper can be left undecided though
    each answer would call for it, by a different `or when:`, or though neither would.
20. A paper with no `person:` or `animal:` line at all is asked only whom it names. Once it's named,
    a question that was answered on the list can come again, for that paper.
21. A renewal's missing date can wait for a second reply, if another form that leaves out its day of
    issue seems to cover the same days.
22. The lines about a form and its renewal can show no gap, and so hide why they don't count. That
    happens if the first leaves out a date, or if the office wrote two `valid on` dates, which allow
    no renewal.

There's no limit on a packet's size, but each file is read whole into memory, and a very large
packet is slow. One of 1,000 people takes under a second, and one of 20,000 under a minute. Disputed
dates multiply the time, so a small packet that's made to be slow, with hundreds of people and a
thousand answers for each date, can take half a minute.

## For its next programmer

`review` in src/review.stet is the whole check, and its claims are the ones that matter most. These
are its steps, each with its modules in src/:

| Step | Modules |
|-|-|
| Read the forms, and correct their slips | forms, slips, near |
| Put together the boat: its lists, who's aboard, who isn't, and whose papers are whose | boat, rolls, subjects, strangers, holders |
| Decide which requirements apply, and which are met | duties, conditions, papers, renewals |
| Raise what's inconsistent | compare |
| Ask what's unanswered | questions, queries |
| Say what's owed, and why each form that was sent doesn't count | explain, offers |

A module's tests are beside it, and those in src/replies/ check whole replies. [NOTES.md](NOTES.md)
has the rules that must always hold, and the finer ones that this page leaves out. A change has to
pass `stet prove --thorough`, and then `stet test --thorough --scripts`.
