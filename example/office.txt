# The requirements of a made-up island. The indents are only for the eye.

office: Port Halcyon Clearance Office

# ---- Documents

document: arrival notice
  names: vessel
  lists: port, cargo
  asks: arrival, departure, skipper, people aboard, animals aboard, last port
  asks: country, left, goods

document: crew list
  names: vessel
  lists: person
  asks: people aboard, date of birth, nationality

document: animal declaration
  names: vessel
  lists: animal
  asks: species, microchip

document: registration
  names: vessel
  ignores: number, flag

document: port clearance
  names: vessel
  asks: last port

document: firearm permit
  names: vessel

document: passport
  names: person
  asks: date of birth, nationality
  ignores: number

document: seafarer's book
  names: person
  asks: date of birth

document: letter of employment
  names: person, vessel

# A group visa can name several people. Each of the other papers is for one.
document: visa
  names: person
  shared: yes

document: parental consent
  names: person

document: yellow fever certificate
  names: person

document: rabies certificate
  names: animal
  asks: microchip

document: quarantine booking
  names: animal

# ---- Questions

question: arrival
  about: vessel
  answer: date
  ask: On what day will you arrive?

question: departure
  about: vessel
  answer: date
  ask: On what day will you leave?
  must be: on or after arrival

question: skipper
  about: vessel
  answer: person
  ask: Who is the skipper?

question: people aboard
  about: vessel
  answer: number
  counts: person
  ask: How many people are aboard?

question: animals aboard
  about: vessel
  answer: yes or no
  counts: animal
  ask: Are there any animals aboard?

question: last port
  about: vessel
  answer: port
  ask: Which port are you sailing from?

question: date of birth
  about: person
  answer: date
  ask: What is their date of birth?
  must be: before arrival

question: nationality
  about: person
  answer: text
  ask: What is their nationality?

question: species
  about: animal
  answer: one of dog, cat, bird, other
  ask: What kind of animal is it?

question: microchip
  about: animal
  answer: text
  ask: What is its microchip number, if it has one?

question: country
  about: port
  answer: one of Brazil, Cape Verde, Portugal, Senegal, Spain, other
  ask: Which country is this port in?

question: left
  about: port
  answer: date
  ask: On what day did you leave it?
  must be: on or before arrival

question: goods
  about: cargo
  answer: one of stores, firearms, other
  ask: What kind of goods are these?

# ---- Requirements

requirement: notice of arrival
  for: vessel
  reason: Every yacht must say when it's coming and who is aboard.
  send: arrival notice
  and: crew list

requirement: proof of registration
  for: vessel
  reason: A yacht must be registered for the whole of its stay.
  send: registration, valid from arrival to departure

requirement: clearance from the last port
  for: vessel
  reason: A yacht must have left its last port lawfully.
  send: port clearance, issued on or after arrival - 60 days

requirement: list of animals
  for: vessel
  when: animals aboard is yes
  reason: Every animal must be declared, even if it stays aboard.
  send: animal declaration

requirement: permission for firearms
  for: vessel
  when: goods is firearms
  reason: Firearms may be carried in our waters only under a permit.
  send: firearm permit, valid from arrival to departure

requirement: proof of identity
  for: person
  reason: Everyone aboard must prove who they are.
  send: passport, valid from arrival to departure + 6 months
  or send: seafarer's book, valid from arrival to departure
  and: letter of employment

requirement: permission to enter
  for: person
  when: nationality is not British, French, Portuguese, Spanish
  reason: Only nationals of our treaty partners may land without a visa.
  send: visa, valid from arrival to departure

requirement: consent for a child
  for: person
  when: date of birth is after arrival - 18 years
  reason: A child may travel only with a parent's consent.
  send: parental consent

requirement: yellow fever vaccination
  for: person
  when: country is Brazil, Senegal
  and: left is on or after arrival - 30 days
  reason: The yacht has lately been in a country with yellow fever.
  send: yellow fever certificate, valid on arrival, issued on or before arrival - 10 days

requirement: protection from rabies
  for: animal
  when: species is dog, cat
  reason: The island is free of rabies.
  send: rabies certificate, valid from arrival to departure, issued on or before arrival - 21 days
  or send: quarantine booking
