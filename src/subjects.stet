// Works out who and what is aboard, and gathers what the forms say of each.
import ./fields { key_of }
import ./forms { Answer, Entry, Form }
import ./papers { Identity, Kind }
import ./rolls { Roll }

pub const unnamed_vessel = "Unnamed vessel"

// The vessel, a person, an animal, a port or a piece of cargo, with all that's said of it.
pub data Subject {
  identity: Identity,
  name: Text,
  answers: List<Answer> = [],
  // It stands for any that an unfinished list leaves out, so that those aren't taken to be none.
  is_stand_in: Bool = false,
}

pub fn answers_about(identity: Identity, forms: [Form]) -> List<Answer> {
  claim are_answers_of(result, identity, forms)

  forms
    .flat_map(form => form.entries.filter(entry => entry.identity() == identity))
    .flat_map(entry => entry.answers)
}

pub fn list_subjects(vessel: Subject, rolls: [Roll], forms: [Form]) -> List<Subject> {
  proved require has_own_answers(vessel, forms)

  claim result.has(vessel)
  claim every subject in result { has_own_answers(subject, forms) }
  claim every roll in rolls { leaves_nobody_out(result, roll) }
  claim has_only_listed(result, vessel, rolls)
  claim every subject in result { subject == vessel or has_own_name(subject) }

  var subjects: List<Subject> = [vessel]
  for roll in rolls {
    subjects.append(members(roll, forms))
    if not roll.is_given or roll.is_short() { subjects.push(stand_in(roll.kind)) }
  }

  subjects
}

// Until the list is given, everyone whom a form names is checked, which may save a second reply.
fn members(roll: Roll, forms: [Form]) -> List<Subject> {
  claim every subject in result {
    not subject.is_stand_in and are_answers_of(subject.answers, subject.identity, forms)
  }

  claim every subject in result { admits(roll, subject.identity) and has_own_name(subject) }
  claim every entry in roll.entries {
    if entry.name != "" {
      any subject in result { subject.identity == entry.identity() }
    }
  }

  mentions = forms.flat_map(form => form.entries.filter(entry => entry.kind == roll.kind))
  listed = if roll.is_given { roll.entries[..] } else { mentions[..] }
  var found = Map<Identity, Subject>()
  for at, entry in listed {
    invariant every identity, member in found {
      member.identity == identity
        and admits(roll, identity)
        and has_own_name(member)
        and not member.is_stand_in
        and member.answers.size == 0
    }

    invariant every done in listed[..at] {
      if done.name != "" { found.has(done.identity()) }
    }

    if not entry.is_named() { continue }
    identity = entry.identity()
    if not found.has(identity) { found[identity] = Subject { identity, name: entry.name } }
  }

  for at, entry in mentions {
    invariant every identity, member in found {
      member.identity == identity
        and admits(roll, identity)
        and has_own_name(member)
        and not member.is_stand_in
    }

    invariant every done in listed {
      if done.name != "" { found.has(done.identity()) }
    }

    invariant every identity, member in found {
      are_answers_in(member.answers, identity, mentions[..at])
    }

    if edit found.get(entry.identity()) is some(member) { member.answers.extend(entry.answers) }
  }

  proof only_own_kind_matters(mentions, roll.kind, forms, found.values())
  found.values()
}

fn stand_in(kind: Kind) -> Subject {
  name = "Any {kind.name} not yet listed"
  Subject { identity: Identity { kind, key: "" }, name, is_stand_in: true }
}

// The rest of this file states the rules for the claims.

// Once a list is given, being named on some other form doesn't put anyone aboard.
pub spec fn has_only_listed(subjects: [Subject], vessel: Subject, rolls: [Roll]) -> Bool {
  every subject in subjects {
    subject == vessel
      or (subject.is_stand_in and subject.identity.key == "")
      or any roll in rolls { admits(roll, subject.identity) }
  }
}

spec fn admits(roll: Roll, identity: Identity) -> Bool {
  identity.kind == roll.kind
    and (not roll.is_given or any entry in roll.entries { entry.identity() == identity })
}

// The reply doesn't ask one for what another owes. A stand-in has no key, nor has an unnamed
// vessel.
pub spec fn has_own_name(subject: Subject) -> Bool {
  subject.identity.kind is :port | :cargo
    or subject.identity.key == ""
    or subject.identity.key == key_of(subject.name)
}

pub spec fn has_own_answers(subject: Subject, forms: [Form]) -> Bool {
  if subject.is_stand_in {
    subject.answers.size == 0
  } else {
    are_answers_of(subject.answers, subject.identity, forms)
  }
}

// Nobody is given another's answer, and none of their own is lost.
spec fn are_answers_of(answers: [Answer], identity: Identity, forms: [Form]) -> Bool {
  opaque
  (every answer in answers {
    any form in forms {
      any entry in form.entries { entry.identity() == identity and entry.answers.has(answer) }
    }
  })
    and every form in forms {
      every entry in form.entries {
        if entry.kind == identity.kind and entry.identity() == identity {
          every answer in entry.answers { answers.has(answer) }
        }
      }
    }
}

// Everyone on the list is checked, and so is a stand-in unless the list is known to be whole.
pub spec fn leaves_nobody_out(subjects: [Subject], roll: Roll) -> Bool {
  (every entry in roll.entries {
    if entry.name != "" {
      any subject in subjects {
        subject.identity == entry.identity() and not subject.is_stand_in
      }
    }
  })
    and (is_whole(roll)
      or any subject in subjects { subject.identity.kind == roll.kind and subject.is_stand_in })
}

spec fn is_whole(roll: Roll) -> Bool {
  roll.is_given
    and (every entry in roll.entries { entry.name != "" })
    and every count in roll.head_counts {
      match count.value {
        some(:number(amount)) => amount.units <= 10_000 * roll.entries.size
        some(:word("yes")) => roll.entries.size > 0
        else => true
      }
    }
}

spec fn are_answers_in(answers: [Answer], identity: Identity, entries: [Entry]) -> Bool {
  (every answer in answers {
    any entry in entries { entry.identity() == identity and entry.answers.has(answer) }
  })
    and every entry in entries {
      if entry.identity() == identity {
        every answer in entry.answers { answers.has(answer) }
      }
    }
}

// `members` looks only at the entries of one kind, and loses no answer by that.
proof fn only_own_kind_matters(mentions: [Entry], kind: Kind, forms: [Form], subjects: [Subject]) {
  require every entry in mentions {
    any form in forms { form.entries.has(entry) }
  }

  require every form in forms {
    every entry in form.entries {
      if entry.kind == kind { mentions.has(entry) }
    }
  }

  require every subject in subjects {
    subject.identity.kind == kind and are_answers_in(subject.answers, subject.identity, mentions)
  }

  claim every subject in subjects { are_answers_of(subject.answers, subject.identity, forms) }
}
