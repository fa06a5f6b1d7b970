# Reviews

## 2027-01-07, after renewals (eb48823)

Three bugs. None of them clears a boat that owes a paper.

### What was tried
- 12,000 random packets of renewals, some with dates left out, against a new model that goes day by
  day. Every verdict agreed, and so did the form named as "already received". Two showed bug 3.
- 10,000 more with slips, blank and disputed dates, and backward or double spans. None crashed,
  correcting the slips brought up no new item, and `renewable: yes` never cost a boat its clearance.
- Numbers and dates at their limits, names that look alike, a packet sent twice, one boat's folder
  inside another's, Petrel's file cut short at every byte, links, pipes, UTF-16, odd file names and
  a full disk. 1,000 slips, and 100,000 renewals, each took under a second.

### Bugs

**1. A list of choices with "or" refuses the answers that it offers.**
- Input: in example/office.txt, write `answer: one of dog, cat, bird or other`. In example/petrel,
  write `animals aboard: yes`, and add:

      form: animal declaration
      vessel: Petrel
      animal: Polly
      species: bird
      microchip: 1

- Right answer: the papers are in order. Or else the line is a mistake in the requirements, as "or"
  already is in an `is not`. A skipper who gives an answer that's offered can't be refused for it.
- What it did: it accepted the requirements, left Polly's rabies certificate undecided, and exited
  with 1, saying:

      On the animal declaration, answer "species:" with one of dog, cat, bird or other.
      "bird", in forms.txt:42, isn't such an answer.

  With `one of dog, cat, bird, or other`, it refuses "other" in the same way.

**2. A note at the top of a file turns good papers away.**
- Input: example/office.txt, and example/petrel with `note: sent by agent` as the first line of
  forms.txt.
- Right answer: the papers are in order, since README.md says that `note:` lines are ignored.
- What it did: it exited with 1, with the file under "Not understood": `It doesn't begin with a line
  such as "form: arrival notice".`

**3. A renewal's missing date can wait for a second reply.** This one is rare.
- Input: example/office.txt with `renewable: yes` under the rabies certificate. Petrel stays from 20
  to 27 January with a dog, who has three certificates:

  | Form | `issued:` | `valid from:` | `expires:` |
  |-|-|-|-|
  | A | left out | left out | 2027-01-22 |
  | B | 2027-01-05 | 2027-01-23 | left out |
  | C | left out | 2027-01-20 | 2028-01-19 |

- Right answer: all three missing dates that matter are asked for, and B "can't be checked until the
  dates are settled". B might be enough as A's renewal, so the ticket has its date asked for, and
  rule 7 in NOTES.md puts everything in one reply.
- What it did: it asked only when A and C were issued, and said that B "isn't valid until 2027-01-23
  and was issued on 2027-01-05". Given 2026-01-23 for A and 2027-01-26 for C, the next reply asked a
  new question: when B expires.

### For the owner to decide
Each of these was seen, and may be what's wanted. The first five clear a boat with no warning.

1. **"is not" beside a choice that begins with "not".** With `one of vaccinated, not vaccinated,
   overdue`, the condition `is not vaccinated` means only the second choice. So an overdue animal is
   cleared with no certificate, though by README.md's `is not A` it would owe one. Should such a
   condition be a mistake?
2. **Leaving out the day of issue helps a backdated renewal.** A policy expires on the 25th, and its
   renewal is valid from the 26th. With `issued: 2027-01-27` it's refused. Without that line the
   boat is cleared, and nothing is asked. Should the day of issue be asked for?
3. **An older form can be the "renewal".** Under `issued on or after arrival - 10 days`, a new form
   that expires on the day of arrival is renewed by one from 2024. Should a limit on a form's age go
   for renewals too?
4. **What's said of a port isn't compared.** One arrival notice puts Funchal in Portugal, left on 4
   January, and another puts it in Spain, left on the 11th. They're taken as two calls.
5. **Not knowing can pass for an answer.** `microchip: not yet known` is accepted. If the office
   offers "unknown" as a species, that answer waives the rabies certificate.
6. **A booster can have a waiting time, with no lapse.** The arrival is 20 January, the wait is 21
   days, and the booster was issued on the 10th. It's accepted if the old certificate expires on the
   20th, and refused if it expires on the 19th.
7. **A renewal with its own number is inconsistent.** If the insurance `asks: policy number`, a
   policy A1 and its renewal A2 get "Only one can be right", so true answers can't clear the boat.
8. **The lines about renewals can hide the reason.** The backdated renewal in 2 gets only "expires
   on 2027-01-25" and "isn't valid until 2027-01-26", which show no gap, and its day of issue is
   never mentioned. The same two lines come when the first form leaves out its day of issue (the
   open question in NOTES.md), and when the office wrote `valid on arrival, valid on departure`,
   which allows no renewal.
9. **"and" in a list is part of an answer.** `nationality is not British, Spanish and French` is
   accepted, and French crew are told to send a visa.
