// The boat's full list of papers, including those that it has already sent.
import ./boat { Boat }
import ./duties { Duty }
import ./explain { part_for }
import ./reply { join_lines }
import ./rules { Rules }

pub fn write_checklist(duties: [Duty], rules: Rules, boat: Boat) -> Text {
  var lines: List<Text> = ["", "Full list"]
  owed = duties.filter(duty => duty.applies != :no)
  for same in owed.chunks_by(duty => duty.subject.identity) {
    lines.push("  {same[0].subject.name}")
    for duty in same {
      ways = duty.requirement.alternatives.map(needs => {
        needs.map(need => rules.document(need.document).name).join(" and ")
      })

      lines.push(
        "    {status(duty, boat).pad_end(13)}{duty.requirement.name}: {ways.join(", or ")}"
      )
    }
  }

  join_lines(lines)
}

fn status(duty: Duty, boat: Boat) -> Str {
  if not duty.is_open() { return "received" }
  match part_for(duty, boat) {
    :missing => "missing"
    :out_of_date => "out of date"
    else => "undecided"
  }
}
