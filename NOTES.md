# Notes

## Open questions about the spec
- May two documents cover a stay between them, as when insurance is renewed halfway? Today each
  document has to be valid for all the required dates by itself.
- How alike must two names be? Today only capitals and spacing may differ. "Lee, Ann", "A. Lee" and
  a dropped accent are other names, and are raised for the skipper to correct.
- What if the office requires a document and gives no dates for it? Today it needs no dates, but
  one that says it has expired by the arrival, or starts after it, doesn't count.

## Rules that must always hold
1. A document counts only for the person, animal or vessel that it names.
2. A document counts only if it's valid for all the required dates.
3. Any one complete alternative satisfies a requirement, and parts of different ones don't.
4. An unanswered question is raised as a question, and is never taken to mean no.
5. A boat is never told that its papers are in order while it owes one, or may owe one.
6. Names, dates and head counts that disagree are raised, and neither side is quietly believed.
7. One reply lists everything that's wrong, with the reason for each item.
