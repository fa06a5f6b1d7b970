// The command itself, and the only module that reads files or prints.
import cli
import io
import system
import ./read_rules { read_rules }
import ./sections { Mistake }

// Checks a clearance office's requirements for mistakes.
data Options { requirements: cli.File }

Options is cli.Cli { requirements as "REQUIREMENTS" }

fn report_error(exit_code: u8, message: Str) -> u8 {
  io.report(exit_code, "clearance: {system.unquoted_line(message)}")
}

fn main() -> u8 {
  options = cli.read<Options>("clearance") catch e { return cli.report(e) }
  rules = read_rules(io.read_text(options.requirements.path())) catch e {
    return match e {
      io.Error(error) => report_error(2, "{error}")
      Mistake(mistake) => {
        line = if mistake.line is some(number) { ":{number}" } else { "" }
        report_error(2, "{options.requirements.text()}{line}: {mistake.message}")
      }
    }
  }

  Console.print("The requirements of {rules.office} have no mistakes.")
  0
}
