// A small office that the tests share.
import ./forms { File }
import ./read_rules { read_rules }
import ./rules { Rules }

pub const office_text = """
  office: Test Office

  question: arrival
    about: vessel
    answer: date
    ask: When do you arrive?
  question: departure
    about: vessel
    answer: date
    ask: When do you leave?
  question: people aboard
    about: vessel
    answer: number
    counts: person
    ask: How many people are aboard?
  question: pets
    about: vessel
    answer: yes or no
    counts: animal
    ask: Are there pets aboard?
  question: skipper
    about: vessel
    answer: person
    ask: Who is the skipper?
  question: born
    about: person
    answer: date
    ask: When were they born?
  question: species
    about: animal
    answer: one of dog, cat, fish
    ask: What animal is it?
  question: country
    about: port
    answer: one of Spain, Brazil
    ask: Where is it?
  question: left
    about: port
    answer: date
    ask: When did you leave it?

  document: notice
    names: vessel
    lists: port
    asks: arrival, departure, people aboard, pets, skipper, country, left
  document: crew list
    names: vessel
    lists: person
    asks: born
  document: pet list
    names: vessel
    lists: animal
    asks: species
  document: passport
    names: person
    ignores: number
  document: book
    names: person
  document: letter
    names: person, vessel
  document: vaccination
    names: person
  document: rabies certificate
    names: animal

  requirement: notice
    for: vessel
    reason: We need to know.
    send: notice
    and: crew list
  requirement: identity
    for: person
    reason: We need to know who.
    send: passport, valid from arrival to departure + 6 months
    or send: book, valid on arrival
    and: letter
  """

// `extra` is added to the office's requirements.
pub fn office(extra: Str = "") -> Rules {
  read_rules(office_text + "\n" + extra.replace(" / ", "\n")) catch e { panic("{e.message}") }
}

// `lines` has a slash for each line break.
pub fn file(name: Str, lines: Str) -> File { File { name, text: lines.replace(" / ", "\n") } }
