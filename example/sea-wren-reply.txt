Port Halcyon Clearance Office
Request for corrections: Sea Wren (5 items)

Missing
  1. Biscuit: protection from rabies
     Why: The island is free of rabies.
     You told us: species is dog (animals.txt:5)
     Send: rabies certificate, valid from arrival (2027-02-01) to departure (2027-02-20), issued on or before arrival - 21 days (2027-01-11)
     Or: quarantine booking

Expired, or not valid for the required dates
  2. João Reis: proof of identity
     Why: Everyone aboard must prove who they are.
     Send: passport, valid from arrival (2027-02-01) to departure + 6 months (2027-08-20)
       The one in passports.txt:8 expires on 2027-05-10.
     Or: seafarer's book, valid from arrival (2027-02-01) to departure (2027-02-20)
      and: letter of employment

Inconsistent
  3. Ann Lee: the answers for "date of birth" differ
     Why: Only one can be right.
     crew.txt:6 says 1979-04-12.
     passports.txt:3 says 1979-12-04.

Questions
  4. flare gun: What kind of goods are these?
     Why: It decides whether "permission for firearms" applies.
     On the arrival notice, answer "goods:" with one of stores, firearms, other.
     It's blank in notice.txt:15.

Depending on your answers
  5. Sea Wren: permission for firearms
     Why: Firearms may be carried in our waters only under a permit.
     Only if: for some cargo, goods is firearms
     Send: firearm permit, valid from arrival (2027-02-01) to departure (2027-02-20)
