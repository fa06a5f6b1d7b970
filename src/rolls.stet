// Reads the boat's list of each kind, with the head counts that go with it.
import ./forms { Answer, Entry, Form }
import ./papers { Kind }
import ./rules { Rules }
import ./subjects { Subject }
import ./values { Amount }

// The boat's list of one kind.
pub type Roll {
  pub readonly kind: Kind,
  pub readonly entries: List<Entry>,
  pub readonly head_counts: List<Answer>,
  pub readonly denials: List<Text>,  // The places that say "none".
  pub readonly is_given: Bool,  // The skipper has listed some, or has said that there are none.
}
  claim every entry in @entries { entry.kind == @kind }
  claim @is_given or @entries.is_empty()

pub fn read_rolls(rules: Rules, forms: [Form], vessel: Subject) -> List<Roll> {
  claim every kind: Kind {
    if rules.list_of(kind) is not none {
      any roll in result { roll.kind == kind }
    }
  }

  claim every roll in result { is_roll_of(roll, forms, vessel, rules) }

  Kind.all
    .filter(kind => rules.list_of(kind) is not none)
    .map(kind => read_roll(rules, kind, forms, vessel))
}

fn read_roll(rules: Rules, kind: Kind, forms: [Form], vessel: Subject) -> Roll {
  claim result.kind == kind and is_roll_of(result, forms, vessel, rules)

  document = rules.list_of(kind)
  lists = forms.filter(form => form.document == document)
  entries = lists.flat_map(form => form.entries.filter(entry => entry.kind == kind))
  head_counts = vessel.answers.filter(answer => {
    answer.value is not none and rules.question(answer.question).counts == kind
  })

  denials = denials_of(kind, lists)
  is_said_empty =
    denials.size > 0 or (head_counts.size > 0 and head_counts.all(count => fewest(count) == 0))

  // No boat sails itself, so an empty list of people is one that's still to be given.
  is_given = entries.size > 0 or (is_said_empty and kind != :person)
  Roll { kind, entries, head_counts, denials, is_given }
}

fn denials_of(kind: Kind, forms: [Form]) -> List<Text> {
  claim (result.size > 0) == any form in forms {
    any denial in form.denials { denial.0 == kind }
  }

  forms.flat_map(form => form.denials.filter(each => each.0 == kind)).map(each => each.1)
}

// Returns how many there are at least, by this head count.
pub fn fewest(count: Answer) -> Amount {
  match count.value {
    some(:number(amount)) => amount
    some(:word("yes")) => 1
    some(:word("no")) => 0
    else => panic("a head count is a number, or yes or no")
  }
}

pub fn Roll.size(self) -> Amount { Amount(1) * @entries.size }

pub fn Roll.is_short(self) -> Bool {
  @entries.any(entry => not entry.is_named()) or @head_counts.any(count => fewest(count) > @size())
}

// The rest of this file states the rules for the claims.

// It has every page of the list, and every head count. If it's empty, it's given only if the
// skipper wrote "none", or if there's a head count and none of them says that there are some.
pub spec fn is_roll_of(roll: Roll, forms: [Form], vessel: Subject, rules: Rules) -> Bool {
  opaque
  pages = forms.filter(form => form.document == rules.list_of(roll.kind))
  is_said_empty = roll.denials.size > 0
    or (roll.head_counts.size > 0 and every count in roll.head_counts { says_none(count) })
  roll.entries == pages.flat_map(form => form.entries.filter(entry => entry.kind == roll.kind))
    and (roll.denials.size > 0) == (any form in pages {
      any denial in form.denials { denial.0 == roll.kind }
    })
    and roll.head_counts == vessel.answers.filter(
      answer => answer.value is not none
        and rules.questions.get(answer.question)?.counts == roll.kind
    )
    and roll.is_given == (roll.entries.size > 0 or (is_said_empty and roll.kind != :person))
}

spec fn says_none(count: Answer) -> Bool {
  count.value is some(:word("no")) or (count.value is some(:number(amount)) and amount.units == 0)
}
