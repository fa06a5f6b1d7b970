// Finds those whom the forms speak of, but who aren't known to be aboard.
import ./forms { Entry, Form }
import ./papers { Identity }
import ./subjects { Subject, has_own_name, unnamed_vessel }

// Those whom a form speaks of, but who aren't on their list or whose name is blank. What's said of
// them is compared, but makes nobody else owe anything.
pub data Strangers {
  all: List<Subject>,
  // Those of them who have names, and so can be told what they'd owe.
  unlisted: List<Subject>,
}

// Returns whom an entry is about, and what the reply calls them. There may be several with no name,
// so they're told apart by where they are.
pub fn addressee(entry: Entry) -> (Identity, Text) {
  if entry.is_named() { return (entry.identity(), entry.name) }
  if entry.kind == :vessel { return (entry.identity(), unnamed_vessel) }
  (Identity { kind: entry.kind, key: entry.place }, "The {entry.kind.name} in {entry.place}")
}

pub fn list_strangers(subjects: [Subject], forms: [Form]) -> Strangers {
  claim are_strangers_of(result, subjects, forms)

  entries = entries_of_strangers(subjects, forms)

  // The unlisted aren't just picked from `all`. There a blank name goes by its place, so someone
  // who's called "crew.txt:4" would be judged by the answers below that blank too.
  Strangers { all: gather(entries), unlisted: gather(entries.filter(entry => entry.is_named())) }
}

fn entries_of_strangers(subjects: [Subject], forms: [Form]) -> List<Entry> {
  claim every entry in result {
    not is_aboard(entry, subjects) and any form in forms { form.entries.has(entry) }
  }

  claim every form in forms {
    every entry in form.entries { is_aboard(entry, subjects) or result.has(entry) }
  }

  aboard = Set.of(subjects.map(subject => subject.identity))
  forms.flat_map(form => {
    form.entries.filter(entry => not entry.is_named() or not aboard.has(entry.identity()))
  })
}

// Puts together the entries that are about the same one.
fn gather(entries: [Entry]) -> List<Subject> {
  claim every entry in entries { is_heard(entry, result) }
  claim every subject in result { comes_from(subject, entries) }
  claim if every entry in entries { entry.name != "" } {
    every subject in result { has_own_name(subject) }
  }

  claim every subject in result {
    every answer in subject.answers {
      any entry in entries {
        is_asked_of(entry, subject.identity) and entry.answers.has(answer)
      }
    }
  }

  var found = Map<Identity, Subject>()
  for at, entry in entries {
    invariant every identity, subject in found { subject.identity == identity }
    invariant every _, subject in found { comes_from(subject, entries) }
    invariant if every each in entries { each.name != "" } {
      every _, subject in found { has_own_name(subject) }
    }

    invariant every done in entries[..at] {
      any identity, _ in found { is_asked_of(done, identity) }
    }

    invariant every done in entries[..at] {
      every identity: Identity {
        if is_asked_of(done, identity) {
          found.get(identity) is some(subject)
            and every answer in done.answers { subject.answers.has(answer) }
        }
      }
    }

    invariant every identity, subject in found {
      every answer in subject.answers {
        any done in entries[..at] { is_asked_of(done, identity) and done.answers.has(answer) }
      }
    }

    (identity, name) = addressee(entry)
    found.get_or_insert(identity, Subject { identity, name }).answers.extend(entry.answers)
  }

  found.values()
}

// The rest of this file states the rules for the claims.

pub spec fn are_strangers_of(strangers: Strangers, subjects: [Subject], forms: [Form]) -> Bool {
  are_all_heard(strangers.all, subjects, forms)
    and are_unlisted_of(strangers.unlisted, subjects, forms)
}

// What's said on each form is said of someone who's checked, or else of a stranger, who has it all.
// No stranger is given another's answer.
spec fn are_all_heard(strangers: [Subject], subjects: [Subject], forms: [Form]) -> Bool {
  opaque
  (every form in forms {
    every entry in form.entries { is_aboard(entry, subjects) or is_heard(entry, strangers) }
  })
    and every stranger in strangers {
      every answer in stranger.answers {
        any form in forms {
          any entry in form.entries {
            is_asked_of(entry, stranger.identity) and entry.answers.has(answer)
          }
        }
      }
    }
}

// Everyone whom a form names is aboard or else unlisted, and nobody is both. The unlisted are
// judged by their own answers too.
spec fn are_unlisted_of(unlisted: [Subject], subjects: [Subject], forms: [Form]) -> Bool {
  opaque
  (every form in forms {
    every entry in form.entries {
      entry.name == "" or is_aboard(entry, subjects) or is_heard(entry, unlisted)
    }
  })
    and every each in unlisted {
      has_own_name(each)
        and not each.is_stand_in
        and (every subject in subjects { subject.identity != each.identity })
        and every answer in each.answers {
          any form in forms {
            any entry in form.entries {
              entry.identity() == each.identity and entry.answers.has(answer)
            }
          }
        }
    }
}

spec fn comes_from(subject: Subject, entries: [Entry]) -> Bool {
  not subject.is_stand_in and any entry in entries {
    is_asked_of(entry, subject.identity) and (entry.name == "" or entry.name == subject.name)
  }
}

spec fn is_heard(entry: Entry, strangers: [Subject]) -> Bool {
  (any stranger in strangers { is_asked_of(entry, stranger.identity) })
    and every stranger in strangers {
      if is_asked_of(entry, stranger.identity) {
        every answer in entry.answers { stranger.answers.has(answer) }
      }
    }
}

spec fn is_aboard(entry: Entry, subjects: [Subject]) -> Bool {
  entry.name != "" and any subject in subjects { subject.identity == entry.identity() }
}

pub spec fn is_asked_of(entry: Entry, identity: Identity) -> Bool {
  if entry.name == "" and entry.kind != :vessel {
    identity.kind == entry.kind and identity.key == entry.place
  } else {
    identity == entry.identity()
  }
}
