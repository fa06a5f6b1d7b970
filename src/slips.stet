// Finds and raises the names that look like a mistyping of the vessel's, or of one on a list.
import ./boat { is_for, vessel_entry }
import ./forms { Corrections, Entry, Form }
import ./near { PlainName }
import ./papers { Identity }
import ./reply { Item }
import ./rules { Rules }

// One slipped spelling. `meant` is the line that lists the name, or gave the packet its vessel.
pub data Slip { meant: Entry, lines: List<Entry> }

// A name that a slip can be of.
data Known { entry: Entry, plain: PlainName }

fn Known.new(entry: Entry) -> Known { Known { entry, plain: PlainName(entry.name) } }

// Returns them in the order in which they first appear.
pub fn find_slips(rules: Rules, forms: [Form]) -> List<Slip> {
  // Each list has to name the vessel, so without one there's no name to be near.
  vessel = Known(vessel_entry(rules, forms) else return [])
  used = forms.filter(form => will_be_for(form, vessel))
  var known = Map.of_pairs([(vessel.entry.identity(), vessel)])
  for form in used {
    for kind in rules.document(form.document).lists.filter(each => each.owes_papers) {
      for entry in form.named(kind) {
        if not known.has(entry.identity()) { known[entry.identity()] = Known(entry) }
      }
    }
  }

  unknown = used.flat_map(form => {
    form.name_lines().filter(line => line.kind.owes_papers and not known.has(line.identity()))
  })

  unknown.group_by(line => line.identity()).filter_map((_, lines) => {
    Slip { meant: try only_near(lines[0], known), lines: lines.map(line => copy line) }
  })
}

// Once the slips are corrected, a form with a near name is for this vessel too.
fn will_be_for(form: Form, vessel: Known) -> Bool {
  is_for(form, vessel.entry.identity())
    or (form.vessel() is some(entry) and PlainName(entry.name).is_near(vessel.plain))
}

// If two are near, there's no telling which was meant.
fn only_near(line: Entry, known: Map<Identity, Known>) -> Entry? {
  plain = PlainName(line.name)
  var found: Entry? = none
  for _, each in known {
    if each.entry.kind != line.kind or not each.plain.is_near(plain) { continue }
    if found is not none { return none }
    found = each.entry
  }

  found
}

// Returns the name that was meant at each place that has a slip.
pub fn corrections_for(slips: [Slip]) -> Corrections {
  claim are_from(result, slips)

  Map.of_pairs(slips.flat_map(slip => slip.lines.map(line => (line.place, slip.meant.name))))
}

pub fn raise_slip(slip: Slip) -> Item {
  claim is_raised_by(slip, result)

  meant = slip.meant
  Item {
    part: :inconsistent,
    headline: "\"{meant.name}\" and \"{slip.lines[0].name}\" may be the same {meant.kind.name}",
    reason: "A document counts only for the name that's on it.",
    details: [quote(meant)]
      + slip.lines.map(line => quote(line))
      + ["If so, correct whichever is wrong. The rest of this reply assumes so."],
  }
}

fn quote(line: Entry) -> Text { "{line.place} says {line.name}." }

// The rest of this file states the rules for the claims.

// Only a slip's lines are corrected, and only to the name that it's a slip of.
pub spec fn are_from(corrections: Corrections, slips: [Slip]) -> Bool {
  every place, name in corrections {
    any slip in slips {
      slip.meant.name == name and any line in slip.lines { line.place == place }
    }
  }
}

// Neither spelling is quietly believed: both are quoted, with each line that was corrected.
pub spec fn is_raised_by(slip: Slip, item: Item) -> Bool {
  item.part == :inconsistent
    and item.details.has("{slip.meant.place} says {slip.meant.name}.")
    and every line in slip.lines { item.details.has("{line.place} says {line.name}.") }
}
