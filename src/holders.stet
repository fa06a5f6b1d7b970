// Decides whose paper each form is.
import ./forms { Entry, Form, states }
import ./papers { Kind, Paper }
import ./rules { Rules }

// Lists the papers, and marks each one that the forms don't give as they were typed.
pub fn mark_papers(rules: Rules, forms: [Form], typed_forms: [Form]) -> List<Paper> {
  claim are_papers_of(result, forms, rules) and are_held_as_typed(result, typed_forms, rules)

  as_typed = Set.of(list_papers(rules, typed_forms))
  list_papers(rules, forms).map(paper => Paper { ..paper, rests_on_slip: not as_typed.has(paper) })
}

fn list_papers(rules: Rules, forms: [Form]) -> List<Paper> {
  claim are_papers_of(result, forms, rules)

  forms.flat_map(form => papers_in(rules, form))
}

fn papers_in(rules: Rules, form: Form) -> List<Paper> {
  // Nobody is let in on another's paper, unless the office allows that.
  claim every one in result {
    every other in result {
      if one.holder.kind is :person | :animal and one.holder.kind == other.holder.kind {
        one.holder == other.holder or rules.documents.get(form.document)?.is_shared == true
      }
    }
  }

  claim every paper in result {
    any entry in form.entries {
      is_holder(entry, form, rules) and is_paper_of(paper, entry, form)
    }
  }

  claim every entry in form.entries {
    if is_holder(entry, form, rules) {
      any paper in result { is_paper_of(paper, entry, form) }
    }
  }

  if Kind.all.any(kind => has_rival_holders(form, kind, rules)) { return [] }

  dates = form.dates()

  // The same name twice is one holder.
  Set.of(named_holders(form, rules).map(entry => entry.identity()))
    .keys()
    .map(holder => Paper { document: form.document, holder, dates, place: form.place })
}

// Returns the entries that say whose the form is, and not those that it only lists.
pub fn named_holders(form: Form, rules: Rules) -> List<Entry> {
  claim every entry in result { form.entries.has(entry) and says_whose(entry, form, rules) }
  claim every entry in form.entries {
    if says_whose(entry, form, rules) { result.has(entry) }
  }

  kinds = rules.document(form.document).names
  form.entries.filter(entry => entry.is_named() and kinds.has(entry.kind))
}

// There's no telling whose such a form is, so it's the paper of nobody.
pub fn has_rival_holders(form: Form, kind: Kind, rules: Rules) -> Bool {
  claim result == names_too_many(form, kind, rules)

  document = rules.document(form.document)
  if kind is not (:person | :animal) or document.is_shared or not document.names.has(kind) {
    return false
  }

  Set.of(form.named(kind).map(entry => entry.identity())).size > 1
}

// The rest of this file states the rules for the claims.

// There's a paper for each holder of each form, and there are no others.
pub spec fn are_papers_of(papers: [Paper], forms: [Form], rules: Rules) -> Bool {
  opaque
  (every paper in papers {
    any form in forms {
      any entry in form.entries {
        is_holder(entry, form, rules) and is_paper_of(paper, entry, form)
      }
    }
  })
    and every form in forms {
      every entry in form.entries {
        if is_holder(entry, form, rules) {
          any paper in papers { is_paper_of(paper, entry, form) }
        }
      }
    }
}

// A paper that can count is its holder's by the very names that were typed.
pub spec fn are_held_as_typed(papers: [Paper], typed_forms: [Form], rules: Rules) -> Bool {
  opaque
  every paper in papers {
    paper.rests_on_slip or any form in typed_forms {
      any entry in form.entries {
        is_holder(entry, form, rules) and is_paper_of(paper, entry, form)
      }
    }
  }
}

// Being on a list doesn't make it one's paper.
spec fn says_whose(entry: Entry, form: Form, rules: Rules) -> Bool {
  entry.name != ""
    and rules.documents.get(form.document) is some(document)
    and document.names.has(entry.kind)
}

spec fn is_holder(entry: Entry, form: Form, rules: Rules) -> Bool {
  says_whose(entry, form, rules)
    and not names_too_many(form, :person, rules)
    and not names_too_many(form, :animal, rules)
}

// It names two different ones of this kind, and the office doesn't let them share it.
pub spec fn names_too_many(form: Form, kind: Kind, rules: Rules) -> Bool {
  opaque
  kind is :person | :animal
    and rules.documents.get(form.document) is some(document)
    and not document.is_shared
    and document.names.has(kind)
    and any one in form.entries {
      any other in form.entries {
        one.kind == kind
          and other.kind == kind
          and one.name != ""
          and other.name != ""
          and one.identity() != other.identity()
      }
    }
}

spec fn is_paper_of(paper: Paper, entry: Entry, form: Form) -> Bool {
  paper.holder == entry.identity() and paper.document == form.document and states(form, paper.dates)
}
