# Reviews

## 2027-01-07, after renewals (eb48823)

Three bugs. None of them clears a boat that owes a paper.

### What was tried
- 12,000 random packets of renewals, some with dates left out, against a new model that goes day by
  day. Every verdict agreed, and so did the form named as "already received". Two showed bug 3.
- 10,000 more with slips, blank and disputed dates, and backward or double spans. None crashed,
  correcting the slips brought up no new item, and `renewable: yes` never cost a boat its clearance.
- Numbers and dates at their limits, names that look alike, a packet sent twice, one boat's folder
  inside another's, Petrel's file cut short at every byte, links, pipes, UTF-16, odd file names and
  a full disk. 1,000 slips, and 100,000 renewals, each took under a second.

### Bugs

**1. A list of choices with "or" refuses the answers that it offers.**
- Input: in example/office.txt, write `answer: one of dog, cat, bird or other`. In example/petrel,
  write `animals aboard: yes`, and add:

      form: animal declaration
      vessel: Petrel
      animal: Polly
      species: bird
      microchip: 1

- Right answer: the papers are in order. Or else the line is a mistake in the requirements, as "or"
  already is in an `is not`. A skipper who gives an answer that's offered can't be refused for it.
- What it did: it accepted the requirements, left Polly's rabies certificate undecided, and exited
  with 1, saying:

      On the animal declaration, answer "species:" with one of dog, cat, bird or other.
      "bird", in forms.txt:42, isn't such an answer.

  With `one of dog, cat, bird, or other`, it refuses "other" in the same way.

**2. A note at the top of a file turns good papers away.**
- Input: example/office.txt, and example/petrel with `note: sent by agent` as the first line of
  forms.txt.
- Right answer: the papers are in order, since README.md says that `note:` lines are ignored.
- What it did: it exited with 1, with the file under "Not understood": `It doesn't begin with a line
  such as "form: arrival notice".`

**3. A renewal's missing date can wait for a second reply.** This one is rare.
- Input: example/office.txt with `renewable: yes` under the rabies certificate. Petrel stays from 20
  to 27 January with a dog, who has three certificates:

  | Form | `issued:` | `valid from:` | `expires:` |
  |-|-|-|-|
  | A | left out | left out | 2027-01-22 |
  | B | 2027-01-05 | 2027-01-23 | left out |
  | C | left out | 2027-01-20 | 2028-01-19 |

- Right answer: all three missing dates that matter are asked for, and B "can't be checked until the
  dates are settled". B might be enough as A's renewal, so the ticket has its date asked for, and
  rule 7 in NOTES.md puts everything in one reply.
- What it did: it asked only when A and C were issued, and said that B "isn't valid until 2027-01-23
  and was issued on 2027-01-05". Given 2026-01-23 for A and 2027-01-26 for C, the next reply asked a
  new question: when B expires.

### For the owner to decide
Each of these was seen, and may be what's wanted. The first five clear a boat with no warning.

1. **"is not" beside a choice that begins with "not".** With `one of vaccinated, not vaccinated,
   overdue`, the condition `is not vaccinated` means only the second choice. So an overdue animal is
   cleared with no certificate, though by README.md's `is not A` it would owe one. Should such a
   condition be a mistake?
2. **Leaving out the day of issue helps a backdated renewal.** A policy expires on the 25th, and its
   renewal is valid from the 26th. With `issued: 2027-01-27` it's refused. Without that line the
   boat is cleared, and nothing is asked. Should the day of issue be asked for?
3. **An older form can be the "renewal".** Under `issued on or after arrival - 10 days`, a new form
   that expires on the day of arrival is renewed by one from 2024. Should a limit on a form's age go
   for renewals too?
4. **What's said of a port isn't compared.** One arrival notice puts Funchal in Portugal, left on 4
   January, and another puts it in Spain, left on the 11th. They're taken as two calls.
5. **Not knowing can pass for an answer.** `microchip: not yet known` is accepted. If the office
   offers "unknown" as a species, that answer waives the rabies certificate.
6. **A booster can have a waiting time, with no lapse.** The arrival is 20 January, the wait is 21
   days, and the booster was issued on the 10th. It's accepted if the old certificate expires on the
   20th, and refused if it expires on the 19th.
7. **A renewal with its own number is inconsistent.** If the insurance `asks: policy number`, a
   policy A1 and its renewal A2 get "Only one can be right", so true answers can't clear the boat.
8. **The lines about renewals can hide the reason.** The backdated renewal in 2 gets only "expires
   on 2027-01-25" and "isn't valid until 2027-01-26", which show no gap, and its day of issue is
   never mentioned. The same two lines come when the first form leaves out its day of issue (the
   open question in NOTES.md), and when the office wrote `valid on arrival, valid on departure`,
   which allows no renewal.
9. **"and" in a list is part of an answer.** `nationality is not British, Spanish and French` is
   accepted, and French crew are told to send a visa.

## 2027-01-07, a second look, at conditions and what the reply tells a skipper to do (9b6c89a)

Four more bugs, all in what the reply says. None of them gives the wrong exit code. The code hasn't
changed since the review above, so its three bugs and nine cases still stand.

### What was tried
- 6,000 random offices, with every kind of answer, condition and date, `or when:`, `or send:` and
  months around 29 February, each with a random boat, against a new model. Every list of what's owed
  agreed, and was the same with the forms shuffled among files and folders. With answers blanked or
  left out, no item was lost, and none was called certain that wasn't owed.
- 20,000 damaged copies of the examples, of which about half were refused for their requirements.
  None crashed, and none left an item undecided without a question or an inconsistency to settle.
- By hand: doing just what a reply says and sending the packet again, forms filled in from a
  template, other ways to write a list or a number, and gaps that NOTES.md names.
- 20,000 files, 20,000 pieces of cargo, 200 people with 2,000 ports, and a pasted attachment of
  100,000 lines each took under a second.

### Bugs
Each input is example/office.txt and example/petrel, with the change that's given.

**1. The reply offers a choice of forms for an answer, and then refuses the choice.**
- Input: delete both `people aboard: 1` lines. Then do as the reply says, and put the one on the
  arrival notice back.
- Right answer: the first reply says to answer on the arrival notice *and* the crew list, since both
  have to. A skipper who does what the one request says shouldn't get a second (rule 7 in NOTES.md).
- What it did: the first reply noted that each form leaves it out, but said:

      On the arrival notice or the crew list, answer "people aboard:" with a number, such as 3 or 12.5.

  With the answer on the arrival notice, it exited with 1 and printed that same line again. The same
  goes for `nationality:` on "the crew list or the passport". And for a visa with a blank
  `nationality:`, it says to answer on the crew list or the passport, which both do already.

**2. A line below "none" is told to go where it already is.**
- Input: add `goods: n/a` right below `cargo: none`, as a skipper would who fills in every line.
- Right answer: the papers are in order, or else the reply says to take the line out. Each item has
  to give its reason (rule 7), and this one's is false and can't be acted on.
- What it did: it exited with 1, with this under "Not understood":

      1. forms.txt:10: "goods"
         Why: It has to come below its "cargo:" line.

  Blank `species:` and `microchip:` lines below `animal: none` are each told the same.

**3. The reply gives the wrong day for when a backdated paper becomes valid.**
- Input: on the registration, write `issued: 2027-01-25` and `valid from: 2027-01-22`.
- Right answer: it isn't valid until 2027-01-25, since a backdated paper "counts only from its day
  of issue" (README.md, and rule 9).
- What it did: it said that it "isn't valid until 2027-01-22", and nothing of the 25th. With the
  arrival put off to the 22nd, it refused the same paper because it "was issued on 2027-01-25".

**4. What follows from both of two disputed answers isn't always decided.**
- Input: in the office's file, write `when: species is dog` and `or when: species is cat` in place
  of `when: species is dog, cat`. Write `animals aboard: yes`, and add:

      form: animal declaration
      vessel: Petrel
      animal: Rex
      species: dog
      microchip: 985
      species: cat

- Right answer: Rex's rabies certificate is under "Missing", as it is with `is dog, cat`. NOTES.md
  says that "whatever follows from all their answers alike is still decided".
- What it did: it put it under "Depending on your answers", with "Only if: species is dog; or if
  species is cat". It goes the other way too. Add `and: date of birth is before arrival - 2 years`
  to the condition for a child's consent, and give 2026-07-30 on the crew list. Neither that nor the
  passport's 1991-07-30 calls for consent, but the reply has an item for it.

### For the owner to decide
Each of these was seen, and may be what's wanted. The first six clear a boat with no warning.

1. **A condition that can never hold is accepted.** With `when: species is dog` and `and: species is
   cat`, a dog is cleared with no certificate. With `when: country is Brazil` and `and: country is
   Senegal`, a boat that has just been to both owes no vaccination. Should these be mistakes?
2. **A dot between thousands is read as a decimal point.** Under `when: cash is over 10000`, the
   answer `15.000`, as it's written in Spain or Brazil, is 15, and waives the declaration. `15,000`
   is asked again. Should three digits after a dot be asked again too?
3. **The last port and its clearance aren't checked against the days of leaving.** Petrel is cleared
   with `last port: Funchal`, left on 4 January, though she also lists Vigo, left on the 15th. She's
   also cleared with a Funchal clearance from 25 November. The office has no way to write either
   rule: `issued on or after left` is a mistake.
4. **Two dogs can have one microchip.** Rex and Fido, each with `microchip: 985` on the declaration
   and on a certificate, are cleared. Should the office be able to say that answers have to differ?
5. **A `must be:` is skipped if the date that it's measured from isn't given.** With `must be: on or
   before permit end` on the departure, and `permit end` asked only on a form that wasn't sent,
   nothing is asked. Is that an unanswered question, under rule 4?
6. **An expired paper can waive another,** as NOTES.md says. If the crew list doesn't ask for
   nationality, a seafarer's French passport that expired in 2021 waives the visa.
7. **Someone with two nationalities can't send both passports.** A French and a Canadian one get
   "Only one can be right".
8. **A document can't be for either a person or an animal.** With `names: person, animal`, a
   person's health certificate is asked "Which animal is meant?", and `animal: none` is taken for an
   unlisted animal called "none". README.md's "any of" reads as if one would do.
9. **The office can ask for a paper that can't exist,** as NOTES.md says. `issued after arrival`
   alone is accepted, and each boat is told to send one that's also "in force on arrival".
10. **More ways to write an `is not` list go wrong,** beside "and" in the review above. French crew
    are told to send a visa under `is not British, Spanish, French.` with its full stop, and under
    `British; French`, `British/French`, `British and/or French`, `British, not French` and
    `British, French # treaty`.
