// The command itself, and the only module that reads files or prints.
import cli
import io
import system
import ./checklist { write_checklist }
import ./forms { File }
import ./read_rules { read_rules }
import ./reply { write_reply }
import ./review { review }
import ./sections { Mistake }

// Checks a yacht's folder of forms against an office's requirements, and prints one request for all
// the corrections. Exits with 0 if the papers are in order, 1 if they aren't, 2 if they couldn't be
// checked, and 3 if the reply couldn't be written.
data Options {
  requirements: cli.File,
  folder: cli.File,
  list: Bool,  // also print the boat's full list of papers, with the state of each
}

Options is cli.Cli { requirements as "REQUIREMENTS", folder as "FOLDER" }

fn is_hidden(path: Str) -> Bool { path.starts_with(".") or path.contains("/.") }

// The folder comes from a stranger, so no link in it is followed.
fn read_packet(path: Path) -> List<File> {
  folder = io.Folder.open_to_read(path)
  var files = List<File>()
  for entry in folder.walk(enter: below => not is_hidden(below)) {
    if is_hidden(entry.name) or entry.stat.kind == :folder { continue }
    text = if entry.stat.kind == :file { folder.read(entry.name).into_text() } else { none }
    files.push(File { name: entry.name, text })
  }

  files
}

fn report_error(exit_code: u8, message: Str) -> u8 {
  io.report(exit_code, "clearance: {system.unquoted_line(message)}")
}

fn main() -> u8 {
  // Neither the exit code nor the reply can clear a boat that the review didn't.
  claim if any review(_, _) returned reviewed { not reviewed.items.is_empty() } { result != 0 }
  claim before write_reply(_, _, items) {
    any review(_, _) returned reviewed { items == reviewed.items }
  }

  // Every file that was read is reviewed, and the reply is printed unless the exit code says not.
  claim before review(_, files) {
    any read_packet(_) returned packet { files == packet }
  }

  claim if result != 3 {
    after review(_, _) returned _ {
      any write_reply(_, _, _) returned reply {
        io.printed() is some(output) and output.starts_with(reply)
      }
    }
  }

  options = cli.read<Options>("clearance") catch e { return cli.report(e) }
  text = io.read_text(options.requirements.path()) catch e { return report_error(2, "{e}") }
  rules = read_rules(text) catch Mistake { line, message } {
    place = if line is some(number) { ":{number}" } else { "" }
    return report_error(2, "{options.requirements.text()}{place}: {message}")
  }

  files = read_packet(options.folder.path()) catch e { return report_error(2, "{e}") }
  found = review(rules, files)
  var output = write_reply(rules.office, found.boat.vessel.name, found.items)
  if options.list { output += write_checklist(found.duties, rules, found.boat) }
  io.write_stdout(output) catch e {
    return report_error(3, "the reply is incomplete: {e.text()}")
  }

  if found.items.is_empty() { 0 } else { 1 }
}
