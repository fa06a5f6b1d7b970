// Tests whole packets: against a model that's written from the spec, and with damage done to them.
import ./office { ann, crew, file, items_for, notice, office, office_text, with_breaks }
import ./read_rules { read_rules }
import ./reply { Part, write_reply }

const extra_rules = """
  requirement: jab / for: person / reason: R / when: country is Brazil
  send: vaccination, issued on or before arrival - 10 days, valid on arrival
  requirement: rabies / for: animal / reason: R / when: species is dog
  send: rabies certificate, valid from arrival to departure
  """

// The boat arrives on 2027-02-01 and leaves on 2027-02-20. These lie on both sides of each limit.
table Start     | text: Str {
  just_in_time  | "2027-01-22"
  too_recent    | "2027-01-23"
  on_arrival    | "2027-02-01"
  after_arrival | "2027-02-02"
}

table End          | text: Str {
  six_months_on    | "2027-08-20"
  a_day_short      | "2027-08-19"
  on_departure     | "2027-02-20"
  before_departure | "2027-02-19"
  on_arrival       | "2027-02-01"
  before_arrival   | "2027-01-31"
}

table Sort    | text: Str {
  passport    | "passport"
  book        | "book"
  letter      | "letter"
  vaccination | "vaccination"
  rabies      | "rabies certificate"
}

// Ann is aboard, and Bo may be. The pet, if there is one, is called Ann too.
type Name = ann | bo

// Which of a form's names has "Jr" after it, if it's of someone who's listed or of the vessel.
type Slipped = first_name | second_name | vessel

data Sent {
  sort: Sort,
  name: Name,
  second_name: Name?,
  issued: Start,
  is_backdated: Bool,
  expires: End,
  is_for_tern: Bool,
  slipped: Slipped?,
}

// An answer that's none is left blank.
data Packet {
  has_bo: Bool,
  is_miscounted: Bool,
  has_pet: Bool,
  is_dog: Bool?,
  was_in_brazil: Bool?,
  sent: List<Sent>,
}

fn typed(answer: Bool?, yes: Str, no: Str) -> Text {
  match answer {
    some(true) => yes
    some(false) => no
    none => ""
  }
}

fn Packet.forms(self) -> List<Text> {
  count = (if @has_bo { 2 } else { 1 }) + (if @is_miscounted { -1 } else { 0 })
  var forms: List<Text> = [
    notice
      .replace("aboard: 1", "aboard: {count}")
      .replace("pets: no", "pets: {typed(@has_pet, "yes", "no")}")
      .replace("Spain", typed(@was_in_brazil, "Brazil", "Spain")),
    crew,
  ]
  if @has_bo { forms.push(crew.replace("Ann", "Bo")) }
  if @has_pet {
    forms.push(
      "form: pet list / vessel: Wren / animal: Ann / species: {typed(@is_dog, "dog", "fish")}"
    )
  }

  for sent in @sent {
    label = if sent.sort == :rabies { "animal" } else { "person" }
    holders = @typed_names(sent).map(name => "{label}: {name}").join(" / ")
    vessel = if sent.sort == :letter {
      "vessel: {typed(sent.is_for_tern, "Tern", "Wren")}{typed(sent.has_vessel_slip(), " Jr", "")}"
    } else {
      ""
    }

    starts = if sent.is_backdated { "valid from: 2027-01-01" } else { "" }
    dates = "issued: {sent.issued.text} / {starts} / expires: {sent.expires.text}"
    forms.push("form: {sent.sort.text} / {holders} / {vessel} / {dates}")
  }

  forms
}

fn Sent.names(self) -> List<Name> {
  if @second_name is some(second) { [@name, second] } else { [@name] }
}

fn Sent.is_foreign(self) -> Bool { @sort == :letter and @is_for_tern }

fn Sent.has_vessel_slip(self) -> Bool {
  @sort == :letter and not @is_for_tern and @slipped == :vessel
}

fn Packet.is_listed(self, name: Name, sort: Sort) -> Bool {
  if sort == :rabies { @has_pet and name == :ann } else { name == :ann or @has_bo }
}

fn Packet.typed_names(self, sent: Sent) -> List<Text> {
  names = sent.names()
  List.filled_by(names.size, at => {
    is_slipped = sent.slipped == Slipped.all[at] and @is_listed(names[at], sent.sort)
    "{names[at].name}{typed(is_slipped, " Jr", "")}"
  })
}

// The office lets only a vaccination be shared.
fn Packet.is_wrongly_shared(self, sent: Sent) -> Bool {
  sent.sort != :vaccination and Set.of(@typed_names(sent)).size > 1
}

// A form for another vessel isn't used, so it has no slips.
fn Packet.corrected(self) -> Packet {
  Packet {
    ..self,
    sent: @sent.map(sent => if sent.is_foreign() { sent } else { Sent { ..sent, slipped: none } }),
  }
}

fn Packet.slipped_spellings(self) -> Int {
  spellings = @sent.filter(sent => not sent.is_foreign()).flat_map(sent => {
    @typed_names(sent)
      .filter(name => name.ends_with("Jr"))
      .map(name => (sent.sort == :rabies, name))
  })

  Set.of(spellings).size + [@sent.any(sent => sent.has_vessel_slip())].count(each => each)
}

// Dates in this form compare as text. Backdating a paper gains nothing.
fn Packet.has(self, sort: Sort, name: Name, issued_by: Str, lasting_to: Str) -> Bool {
  @sent.any(sent => {
    sent.sort == sort
      and @typed_names(sent).has(name.name)
      and not @is_wrongly_shared(sent)
      and not sent.has_vessel_slip()
      and not sent.is_foreign()
      and sent.issued.text <= issued_by
      and sent.expires.text >= lasting_to
  })
}

fn Packet.is_named_on_a_form(self, name: Name, is_animal: Bool) -> Bool {
  @sent.any(
    sent => (sent.sort == :rabies) == is_animal and not sent.is_foreign() and sent.names().has(name)
  )
}

// Returns each unmet requirement, and whether it's certain to be owed.
fn Packet.unmet(self) -> List<(Text, Bool)> {
  var unmet = List<(Text, Bool)>()
  for (name, listed) in [(Name.ann, "Ann"), (Name.bo, "Bo")] {
    is_listed = name == :ann or @has_bo
    if not is_listed and not @is_named_on_a_form(name, false) { continue }
    shown = if is_listed { copy listed } else { "{name.name} (if aboard)" }
    is_known = @has(:passport, name, "2027-02-01", "2027-08-20")
      or (@has(:book, name, "2027-02-01", "2027-02-01")
        and @has(:letter, name, "2027-02-01", "2027-02-01"))
    if not is_known { unmet.push(("{shown}: identity", is_listed)) }
    if @was_in_brazil != false and not @has(:vaccination, name, "2027-01-22", "2027-02-01") {
      unmet.push(("{shown}: jab", is_listed and @was_in_brazil == true))
    }
  }

  if @has_pet and @is_dog != false and not @has(:rabies, :ann, "2027-02-01", "2027-02-20") {
    unmet.push(("Ann: rabies", @is_dog == true))
  }

  unmet + @unlisted_animals_owing().map(name => ("{name.name} (if aboard): rabies", false))
}

// Nothing says whether these are dogs, so each is asked.
fn Packet.unlisted_animals_owing(self) -> List<Name> {
  Name.all.filter(name => {
    not (@has_pet and name == :ann)
      and @is_named_on_a_form(name, true)
      and not @has(:rabies, name, "2027-02-01", "2027-02-20")
  })
}

fn Packet.inconsistencies(self) -> Int {
  wrong_names = @sent.sum(sent => {
    if sent.is_foreign() { return 1 }
    sent.names().count(name => not @is_listed(name, sent.sort))
  })

  wrongly_shared = @sent.count(sent => @is_wrongly_shared(sent))
  backward = @sent.count(sent => sent.expires.text < sent.issued.text)
  wrong_names + wrongly_shared + backward + [@is_miscounted].count(each => each)
}

fn Packet.blanks(self) -> Int {
  [@was_in_brazil is none, @has_pet and @is_dog is none].count(each => each)
    + @unlisted_animals_owing().size
}

test "the reply agrees with a plain model, in whichever order the forms come" (
  packet: Packet,
  is_reversed: Bool,
) {
  forms = if is_reversed { packet.forms().reversed() } else { packet.forms() }
  items = items_for(forms.join(" / "), extra_rules)
  duties = items.filter(item => item.part is :missing | :out_of_date | :pending)

  // What only a slip keeps from being met is undecided.
  corrected = packet.corrected()
  certain = corrected.unmet().filter(each => each.1)
  expect duties.map(item => (item.headline, item.part != :pending)).sorted()
    == packet.unmet().map(each => (each.0, certain.has(each))).sorted()
  expect items.count(item => item.part == :inconsistent)
    == corrected.inconsistencies() + packet.slipped_spellings()
  expect items.count(item => item.part == :question) == packet.blanks()
  expect not items.any(item => item.part == :unreadable)
}

test "a paper that repeats its names is judged and explained as if it didn't" (packet: Packet) {
  var once = List<Text>(), twice = List<Text>()
  for form in packet.forms() {
    is_list = form.contains(" list / ")
    names = form.split_text(" / ").filter(line => line.cut(':').0 is "person" | "animal")

    // Empty lines keep the later forms at the same places.
    once += [form] + names.map(_ => "")
    twice += [form] + names.map(name => if is_list { "" } else { copy name })
  }

  // A slip, or someone unlisted, is raised at each line that has the name.
  [plain, repeated] = [once, twice].map(lines => {
    items_for(lines.join(" / "), extra_rules).filter(item => item.part != :inconsistent)
  }) else panic("there are two")

  expect repeated == plain
}

// It's in order, and every line of it is needed.
fn full_packet() -> List<Text> {
  pet = "form: pet list / vessel: Wren / animal: Rex / species: dog"
  dates = "issued: 2027-01-01 / expires: 2028-01-01"
  papers =
    "form: rabies certificate / animal: Rex / {dates} / form: vaccination / person: Ann / {dates}"
  voyage = notice.replace("Spain", "Brazil").replace("pets: no", "pets: yes")
  "{voyage} / {crew} / {ann} / {pet} / {papers}".split_text(" / ").map(line => copy line)
}

test "no line can be left blank without a question, or left out without an item" {
  var lines = full_packet()
  expect items_for(lines.join(" / "), extra_rules) == []

  at = each(0..lines.size)
  label = copy lines[at].cut(':').0
  lines[at] = "{label}: {each("", "?")}"
  expected: Part = if label == "form" { :unreadable } else { :question }
  expect items_for(lines.join(" / "), extra_rules).any(item => item.part == expected)

  _ = lines.remove(at)
  expect items_for(lines.join(" / "), extra_rules) != []
}

type Damage =
  | drop(at: u8)
  | repeat(at: u8, to: u8)
  | borrow_value(at: u8, from: u8)
  | retype(at: u8, Text)
  | redate(at: u8, Extreme)

table Extreme | text: Str {
  first       | "0000-01-01"
  last        | "9999-12-31"
}

fn damaged(take lines: List<Text>, damage: [Damage]) -> Text {
  for each in damage {
    size = lines.size
    match each {
      :drop(at) => lines[at % size] = ""
      :repeat(at, to) => lines.insert(to % size, copy lines[at % size])
      :borrow_value(at, from) =>
        set_value(edit lines[at % size], copy (lines[from % size].cut(':').1 else ""))
      :retype(at, text) => set_value(edit lines[at % size], text)
      :redate(at, date) => set_value(edit lines[at % size], date.text)
    }
  }

  lines.join("\n")
}

fn set_value(edit line: Text, value: Str) { line = "{line.cut(':').0}: {value}" }

test "a damaged packet gets a reply, and nothing in it waits on a question that isn't asked" (
  damage: List<Damage>,
) {
  items = items_for(damaged(full_packet(), damage), extra_rules)
  _ = write_reply("Office", "Wren", items)
  if items.any(item => item.part == :pending) {
    expect items.any(item => item.part is :question | :inconsistent)
  }
}

// Editors and web pages leave these in text, where nobody can see them.
table Invisible      | text: Str {
  byte_order_mark    | "\u{feff}"
  zero_width_space   | "\u{200b}"
  joiner             | "\u{200d}"
  word_joiner        | "\u{2060}"
  soft_hyphen        | "\u{ad}"
  left_to_right      | "\u{200e}"
  end_of_direction   | "\u{202c}"
  variation_selector | "\u{fe0f}"
}

fn with_marks(text: Str, marks: [(u16, Invisible)]) -> Text {
  var pieces = text.char_list().map(c => "{c}")
  for (at, mark) in marks { pieces.insert(at % (pieces.size + 1), mark.text) }
  pieces.join("")
}

test "what can't be seen changes neither the requirements nor the reply" (
  marks: List<(u16, Invisible)>,
  dropped: List<u8>,
) {
  expect read_rules(with_marks(office_text, marks)) == office()

  packet = damaged(full_packet(), dropped.first_items(2).map(at => Damage.drop(at)))
  expect items_for(with_marks(packet, marks), extra_rules) == items_for(packet, extra_rules)
}

test "damaged requirements are refused, or else can be used" (damage: List<Damage>) {
  lines = "{office_text}\n{with_breaks(extra_rules)}".lines().map(line => copy line)
  rules = read_rules(damaged(lines, damage.first_items(2))) catch _ { return }
  _ = review(rules, [file("a", full_packet().join("\n"))])
  _ = review(rules, [])
}
