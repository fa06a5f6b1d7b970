// The tests in this folder check the command's whole reply. These are the offices and the packets
// that they share.
import server/scenarios { CommandResult }
import ../main { check_files }

// This office asks for passports, and for visas from foreigners.
pub const halcyon = """
  office: Port Halcyon

  document: crew list
    names: vessel
    lists: person
    asks: arrival, nationality
  document: passport
    names: person
  document: visa
    names: person

  question: arrival
    about: vessel
    answer: date
    ask: On what day will you arrive?
  question: nationality
    about: person
    answer: text
    ask: What is their nationality?

  requirement: proof of identity
    for: person
    reason: Everyone aboard must prove who they are.
    send: passport, valid on arrival
  requirement: permission to enter
    for: person
    when: nationality is not British, French
    reason: Only our partners' nationals may land freely.
    send: visa, valid on arrival
  """

pub fn with_shared_visas(answer: Str) -> Text {
  halcyon.replace("visa\n  names: person", "visa\n  names: person\n  shared: {answer}")
}

pub const petrel = "form: crew list / vessel: Petrel / arrival: 2027-01-20"
pub const in_date = "issued: 2020-02-11 / expires: 2030-02-10"
pub const anns_passport = "form: passport / person: Ann Lee / {in_date}"
pub const passports = "{anns_passport} / form: passport / person: Bo Roux / {in_date}"

pub const petrel_in_order =
  "Port Halcyon\nPetrel: the papers are in order. Nothing more is needed.\n"

pub fn check_boat(
  crew_list: Str,
  papers: Str,
  rules: Str = halcyon,
  options: Str = "",
) -> CommandResult {
  check_files(rules, [("crew.txt", crew_list), ("papers.txt", papers)], options)
}

// Ann Lee and Bo Roux are aboard, with these nationalities.
pub fn check_petrel(
  papers: Str,
  rules: Str = halcyon,
  anns: Str = "British",
  bos: Str = "French",
) -> CommandResult {
  people = "person: Ann Lee / nationality: {anns} / person: Bo Roux / nationality: {bos}"
  check_boat("{petrel} / {people}", papers, rules)
}

// This office lets insurance and rabies certificates be renewed, but not passports.
pub const renewing = """
  office: Port Halcyon

  document: crew list
    names: vessel
    lists: person, animal
    asks: arrival, departure
  document: passport
    names: person
  document: registration
    names: vessel
  document: insurance
    names: vessel
    renewable: yes
  document: rabies certificate
    names: animal
    renewable: yes

  question: arrival
    about: vessel
    answer: date
    ask: On what day will you arrive?
  question: departure
    about: vessel
    answer: date
    ask: On what day will you leave?

  requirement: ship's papers
    for: vessel
    reason: A yacht must be registered and insured.
    send: insurance, valid from arrival to departure
    and: registration
  requirement: proof of identity
    for: person
    reason: Everyone aboard must prove who they are.
    send: passport, valid from arrival to departure
  requirement: protection from rabies
    for: animal
    reason: The island is free of rabies.
    send: rabies certificate, valid from arrival to departure, issued on or before arrival - 21 days
  """

pub fn check_stay(papers: Str, animals: Str = "animal: none", options: Str = "") -> CommandResult {
  crew_list = "{petrel} / departure: 2027-01-30 / person: Ann Lee / {animals}"
  check_boat(crew_list, papers, renewing, options)
}

// This office asks about cash, cargo and animals, and counts heads on two forms.
pub const customs = """
  office: Port Halcyon

  document: arrival notice
    names: vessel
    lists: cargo, animal
    asks: arrival, departure, people aboard, cash, goods, species
  document: crew list
    names: vessel
    lists: person
    asks: people aboard
  document: insurance
    names: vessel
    renewable: yes
  document: cash declaration
    names: vessel
  document: rabies certificate
    names: animal

  question: arrival
    about: vessel
    answer: date
    ask: On what day will you arrive?
  question: departure
    about: vessel
    answer: date
    ask: On what day will you leave?
  question: people aboard
    about: vessel
    answer: number
    counts: person
    ask: How many people are aboard?
  question: cash
    about: vessel
    answer: number
    ask: How much cash do you carry?
  question: goods
    about: cargo
    answer: one of stores, firearms
    ask: What kind of goods are these?
  question: species
    about: animal
    answer: one of dog, cat, bird
    ask: What kind of animal is it?

  requirement: proof of insurance
    for: vessel
    reason: A yacht must be insured for its stay.
    send: insurance, valid from arrival to departure
  requirement: declaration of cash
    for: vessel
    when: cash is over 10000
    reason: Large sums must be declared.
    send: cash declaration
  requirement: protection from rabies
    for: animal
    when: species is dog, cat
    reason: The island is free of rabies.
    send: rabies certificate, valid on arrival
  """

pub const nothing_to_declare = "people aboard: 1 / cash: 500 / cargo: none / animal: none"
pub const with_rex = "people aboard: 1 / cash: 500 / cargo: none / animal: Rex / species: dog"
pub const insured = "form: insurance / vessel: Petrel / issued: 2026-06-01 / expires: 2027-05-31"

// `declared` begins at line 5 of the arrival notice, and `crew_lines` at line 3 of the crew list.
pub fn check_customs(
  declared: Str,
  crew_lines: Str = "people aboard: 1 / person: Ann Lee",
  papers: Str = insured,
  rules: Str = customs,
) -> CommandResult {
  stay = "arrival: 2027-01-20 / departure: 2027-01-30"
  arrival_notice = "form: arrival notice / vessel: Petrel / {stay} / {declared}"
  crew_list = "form: crew list / vessel: Petrel / {crew_lines}"
  check_files(rules, [
    ("notice.txt", arrival_notice),
    ("crew.txt", crew_list),
    ("papers.txt", papers),
  ])
}

// This office asks for the skipper and the ports, and takes a seafarer's book for a passport.
pub const seafaring = """
  office: Port Halcyon

  document: arrival notice
    names: vessel
    lists: port
    asks: arrival, departure, skipper, people aboard, country
  document: crew list
    names: vessel
    lists: person
    asks: arrival
  document: insurance
    names: vessel
    renewable: yes
  document: passport
    names: person
    asks: nationality
  document: seafarer's book
    names: person
  document: letter of employment
    names: person, vessel
  document: yellow fever certificate
    names: person

  question: arrival
    about: vessel
    answer: date
    ask: On what day will you arrive?
  question: departure
    about: vessel
    answer: date
    ask: On what day will you leave?
  question: skipper
    about: vessel
    answer: person
    ask: Who is the skipper?
  question: people aboard
    about: vessel
    answer: number
    counts: person
    ask: How many people are aboard?
  question: country
    about: port
    answer: one of Brazil, Spain
    ask: Which country is this port in?
  question: nationality
    about: person
    answer: text
    ask: What is their nationality?

  requirement: proof of insurance
    for: vessel
    reason: A yacht must be insured for its stay.
    send: insurance, valid from arrival to departure
  requirement: proof of identity
    for: person
    reason: Everyone aboard must prove who they are.
    send: passport, valid on arrival
    or send: seafarer's book, valid on arrival
    and: letter of employment
  requirement: vaccination
    for: person
    when: country is Brazil
    reason: The yacht has been in a country with yellow fever.
    send: yellow fever certificate
  """

const voyage = "form: arrival notice / vessel: Petrel / arrival: 2027-01-20 / departure: 2027-01-30"

pub const from_vigo = "skipper: Ann Lee / people aboard: 1 / port: Vigo / country: Spain"
pub const ann_alone = "{petrel} / person: Ann Lee"
pub const british_passport = "form: passport / person: Ann Lee / nationality: British / {in_date}"

// With the defaults, the papers are in order. `declared` begins at line 5 of the arrival notice.
pub fn check_seafarers(
  declared: Str = from_vigo,
  crew_list: Str = ann_alone,
  insurance: Str = insured,
  papers: Str = british_passport,
  options: Str = "",
) -> CommandResult {
  files: [(Str, Str)] = [
    ("notice.txt", "{voyage} / {declared}"),
    ("crew.txt", crew_list),
    ("insurance.txt", insurance),
    ("papers.txt", papers),
  ]
  check_files(seafaring, files, options)
}
