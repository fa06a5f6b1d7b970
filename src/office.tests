// A small office, and the helpers, that the tests share.
import ./forms { File, Form, no_corrections, read_forms }
import ./read_rules { read_rules }
import ./reply { Item }
import ./review { review }
import ./rules { Rules }

pub const office_text = """
  office: Test Office

  question: arrival
    about: vessel
    answer: date
    ask: When do you arrive?
  question: departure
    about: vessel
    answer: date
    ask: When do you leave?
    must be: on or after arrival
  question: people aboard
    about: vessel
    answer: number
    counts: person
    ask: How many people are aboard?
  question: pets
    about: vessel
    answer: yes or no
    counts: animal
    ask: Are there pets aboard?
  question: skipper
    about: vessel
    answer: person
    ask: Who is the skipper?
  question: born
    about: person
    answer: date
    ask: When were they born?
  question: species
    about: animal
    answer: one of dog, cat, fish
    ask: What animal is it?
  question: country
    about: port
    answer: one of Spain, Brazil
    ask: Where is it?
  question: left
    about: port
    answer: date
    ask: When did you leave it?

  document: notice
    names: vessel
    lists: port
    asks: arrival, departure, people aboard, pets, skipper, country, left
  document: crew list
    names: vessel
    lists: person
    asks: born
  document: pet list
    names: vessel
    lists: animal
    asks: species
  document: passport
    names: person
    ignores: number
  document: book
    names: person
  document: letter
    names: person, vessel
  document: vaccination
    names: person
    shared: yes
  document: rabies certificate
    names: animal

  requirement: notice
    for: vessel
    reason: We need to know.
    send: notice
    and: crew list
  requirement: identity
    for: person
    reason: We need to know who.
    send: passport, valid from arrival to departure + 6 months
    or send: book, valid on arrival
    and: letter
  """

// More requirements, which give the office a second head count of animals.
pub const tally = """
  question: animals / about: vessel / answer: number / counts: animal / ask: How many animals?
  document: tally / names: vessel / asks: animals
  """

// To save room, the tests write " / " for a line break.
pub fn with_breaks(lines: Str) -> Text { lines.replace(" / ", "\n") }

// `extra` is added to the office's requirements.
pub fn office(extra: Str = "") -> Rules {
  read_rules(office_text + "\n" + with_breaks(extra)) catch e { panic("{e.message}") }
}

pub fn file(name: Str, lines: Str) -> File { File { name, text: with_breaks(lines) } }

// These three make a packet that's in order. They take lines 1 to 10, 11 to 14 and 15 to 18.
pub const notice = "form: notice / vessel: Wren / arrival: 2027-02-01 / departure: 2027-02-20 / people aboard: 1 / pets: no / skipper: Ann / port: Vigo / country: Spain / left: 2027-01-02"
pub const crew = "form: crew list / vessel: Wren / person: Ann / born: 1980-01-01"
pub const ann = "form: passport / person: Ann / issued: 2027-02-01 / expires: 2027-08-20"

// Reads one file, which is called a. Returns its forms, and an item for all that wasn't understood.
pub fn read_typed(rules: Rules, lines: Str) -> (List<Form>, List<Item>) {
  var items = List<Item>()
  forms = read_forms(rules, file("a", lines), edit items, no_corrections)
  (forms, items)
}

// Checks a packet of one file, which is called a.
pub fn items_for(lines: Str, extra_rules: Str = "") -> List<Item> {
  review(office(extra_rules), [file("a", lines)]).items
}
