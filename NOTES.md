# Notes

## Rules that must always hold
1. A document counts only for the person, animal or vessel that it names, and a near name never
   makes it count. A form counts for several people, or for several animals, only where the office
   says that its document is shared.
2. A document counts only if it's valid for all the required dates. It's never valid on a day before
   it was issued, and never counts while one of its dates is in dispute. A renewable one may be
   valid by several forms, but never with a day between them that none covers.
3. Any one complete alternative satisfies a requirement, and parts of different ones don't.
4. An unanswered question is raised as a question, and is never taken to mean no. A number that
   could be read two ways is no answer, so it never waives a paper.
5. A boat is never told that its papers are in order while it owes one, may owe one, or has a slip.
6. Names, dates and head counts that disagree are raised, and neither side is quietly believed. The
   reply always says which of a paper's dates is in dispute.
7. One reply lists everything that's wrong, and all that may be owed depending on an open question,
   with the reason for each item. So correcting just the slips, to the listed name or the packet's
   vessel, brings up nothing new in the next reply. And a skipper who answers as the reply says, on
   this boat's forms, isn't asked that question again. README.md's limits give the exceptions.
8. Making a document renewable never costs a boat a requirement that it would otherwise meet.
9. A condition that leaves no choice for a question is never accepted.
10. "Isn't valid until" never gives a day before that form was issued.

## Other rules that a user would notice
- An answer or a name is a blank if it's empty, only punctuation or symbols, or one of a fixed list
  of English phrases such as "unknown", "(n/a)", "T.B.C." and "do not know", unless it's one of the
  question's choices. So is an answer that isn't in the question's format.
- A blank on any form that was sent is raised, even on a form that wasn't needed, unless it's one
  that's ignored below "none". A question on a form that wasn't sent is raised only while a decision
  waits for it. Whether a requirement applies is such a decision, even if its papers were sent. A
  blank name doesn't excuse the blanks or the inconsistencies below it.
- A question names the documents whose forms leave its answer out or give no clear one, each once
  and in the office's order, joined by "and the". That includes a form that needn't have had the
  line. If no form that was sent is at fault, it offers all that ask it, joined by "or the".
- A date that a form gives two ways is raised only as inconsistent, and a disputed `valid from:`
  doesn't make the day of issue needed. A blank date is still asked for, even beside two others, and
  so is one that's needed and left out.
- A backdated form that starts too late says once when it "was issued". If it gives that day two
  ways, and either is after a "valid from" that's itself too late, it "starts too late, whenever it
  was issued".
- When forms disagree, a condition is still decided if all their answers alike meet it, or all fail
  it. That goes for one condition at a time. So for an animal that's called both a dog and a cat,
  `species is dog, cat` holds, but `species is dog` with `or when: species is cat` is undecided.
- Renewed forms have to cover every day from the earliest required date to the latest, as one form
  would. That takes in any "valid on" date beside the span, and a span whose ends are backward. The
  start is the "from" date, and if there are several spans, the "issued" dates go for each start.
- If the start is in dispute, each day that it could be needs a form that covers it and meets the
  "issued" dates. "Already received" then names the first such form for the earliest day.
- A form that can't be enough alone is asked for a date only if the forms together might be enough,
  and it might cover a day, or the start, that no other surely does. One that can only be a renewal
  isn't asked for its day of issue if it gives "valid from".
- A renewal that might be enough "can't be checked until the dates are settled" if a date of its own
  is left out, blank or in dispute. Where only slips keep the forms from being enough, each one with
  a slip that might be needed "can't count until the names agree".
- If it's the form that covers the start that leaves out a date, the date is asked for and the item
  is undecided, but that form's line still says when it expires.
- If the office doesn't say when a document has to be valid, it needs no dates, but one that says it
  has expired by the arrival, or is issued or starts after it, doesn't count. That holds beside the
  office's own "issued" dates too.
- Until a list is given, everyone whom the forms name is checked.
- The unlisted come in the order in which they first appear, and don't make each other owe anything.
  Beyond the blanks on their forms, they're asked only what their items wait for. A blank name, an
  answer that's a name, and a name on a form that isn't used make nobody unlisted.
- Head counts that contradict each other are raised even before their list is given.
- Two spellings of a name may differ only in capitals and spacing. "Lee, Ann", "A. Lee" and a
  dropped accent are other names, and are raised for the skipper to correct, perhaps as slips.
  So is the Turkish "YILMAZ" beside "Yılmaz".
- In telling whether names are near, symbols such as + and ` are punctuation, ø, ł and ı are o, l
  and i, and ß and æ are ss and ae. A space between words is a character. A name with no words is
  near nothing.
- Each slipped spelling has one item, whatever its capitals and spacing. A name that's listed twice
  is still one name to be near, and is quoted at its first line.
- The rest of the reply is worked out with the slips corrected. A paper that the forms don't give to
  its holder as they were typed leaves its requirement undecided, if it would otherwise count. That
  goes for every holder of an unshared form that names one person in two spellings.
- A requirement that waits only for names to agree still asks for the dates that its other papers
  leave out, since the two names may turn out to be two people's.
- Two people, or two animals, can't share a name. A port or a piece of cargo can be listed twice.
- A form of a shared document is a paper of each one that it names, with one set of dates.
- An unshared form that names several people, or several animals, is raised once for each of those
  kinds, even if it wasn't needed or is for another vessel. Each name is given at its first line.
  A blank name isn't a second holder. The form's answers and lists are still used, and its other
  faults are still raised.
- A form that names its holder twice is one paper, and has to answer each question once, below
  either name. On a list, each entry has to answer, since the two may turn out to be two people.
- The vessel is the one named by the document that the office declares first, of those sent. A form
  that should name it, and names none or one that isn't near it, gives no paper, list, answer or
  slip. So the reply asks again for what it says, and faults in its answers come up in a second
  reply.
- A form's vessel is the first that it names. A later `vessel:` line with another name is never a
  slip, and is raised as not understood unless correcting the first makes them agree.
- Adding months to a day that the new month lacks gives that month's last day.
- Today's date plays no part, so a packet always gets the same reply.
- Numbers aren't negative, and have up to four decimal places.
- A line ends at any of Unicode's line endings. Invisible characters, such as a zero-width space or
  a byte order mark, are left out wherever they are. Both go for the requirements too.
- An unknown form or label, a link, and a file that isn't UTF-8 text are each raised as not
  understood. Files and folders whose names begin with a dot are left out.
- The first mistake in the requirements stops the run, and so does having no requirements.
