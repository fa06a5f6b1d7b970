// These tests run the real main on a simulated machine. They're about its files, options and exit
// codes. Those in replies/ use the same runner, and are about what the reply says.
import server/scenarios { CommandResult, main_host, run_command, write_file }
import ./office { ann, crew, notice, office_text, with_breaks }

// Runs a scene with the requirements in office.txt, and each of these files in the folder boat.
fn with_tool(rules: Str, files: [(Str, Str)], scene: fn()) {
  scenarios.run(main, autostart: false, files: [("office.txt", with_breaks(rules))], () => {
    for (name, lines) in files { write_form(name, lines) }
    scene()
  })
}

fn write_form(name: Str, lines: Str) { write_file("boat/{name}", with_breaks(lines)) }

// Runs the command once.
pub fn check_files(rules: Str, files: [(Str, Str)], options: Str = "") -> CommandResult {
  var outcome = CommandResult {}
  with_tool(rules, files, () => { outcome = run_command("office.txt boat {options}".trim()) })
  outcome
}

pub fn refused(message: Str) -> CommandResult {
  CommandResult { exit_code: 2, stderr: "clearance: {message}\n" }
}

// This packet lacks only Ann's passport.
const wren: [(Str, Str)] = [("notice.txt", notice), ("crew.txt", crew)]

const in_order = "Test Office\nWren: the papers are in order. Nothing more is needed.\n"

test "a packet is refused until it's corrected" with scenarios {
  with_tool(office_text, wren, () => {
    request = """
      Test Office
      Request for corrections: Wren (1 item)

      Missing
        1. Ann: identity
           Why: We need to know who.
           Send: passport, valid from arrival (2027-02-01) to departure + 6 months (2027-08-20)
           Or: book, valid on arrival (2027-02-01)
            and: letter

      """
    expect run_command("office.txt boat") == CommandResult { exit_code: 1, stdout: request }

    write_form("passports/ann.txt", ann)
    expect run_command("office.txt boat") == CommandResult { stdout: in_order }
  })
}

test "one item of any kind keeps a boat from being cleared" with scenarios {
  (lines, title) = each(
    ("{ann} / born:", "Questions"),
    ("{ann} / born: 1980-01-02", "Inconsistent"),
    ("{ann} / hello", "Not understood"),
    (ann.replace("08-20", "08-19"), "Expired, or not valid for the required dates"),
  )
  with_tool(office_text, wren, () => {
    write_form("ann.txt", lines)
    result = run_command("office.txt boat")
    expect result.exit_code == 1
    expect result.stdout.starts_with(
      "Test Office\nRequest for corrections: Wren (1 item)\n\n{title}\n"
    )
  })
}

test "every file is read, however many there are and however deep" with scenarios {
  with_tool(office_text, wren, () => {
    for at in 0..120 {
      write_form("more/{at}.txt", "form: book / person: Ann / hello")
    }

    write_form("z/y/x/w/ann", ann)
    stdout = run_command("office.txt boat").stdout
    expect stdout.starts_with(
      "Test Office\nRequest for corrections: Wren (120 items)\n\nNot understood\n"
    )
    for at in 0..120 { expect stdout.contains(". more/{at}.txt:3\n") }
  })
}

test "--list adds the full list to the reply" with scenarios {
  with_tool(office_text, wren, () => {
    write_form(
      "more.txt",
      "{ann.replace("08-20", "08-19")} / {crew.replace("Ann", "Bo")} / person:",
    )
    list = """

      Full list
        Wren
          received     notice: notice and crew list
        Ann
          out of date  identity: passport, or book and letter
        Bo
          missing      identity: passport, or book and letter
        Any person not yet listed
          undecided    identity: passport, or book and letter

      """
    expect run_command("office.txt boat --list")
      == CommandResult { exit_code: 1, stdout: run_command("office.txt boat").stdout + list }
  })
}

test "hidden files are left out, and one that isn't text is raised" with scenarios {
  with_tool(office_text, wren, () => {
    write_form("ann.txt", ann)
    write_file("boat/.DS_Store", "x")
    write_file("boat/.trash/old.txt", "x")
    write_file("boat/papers/.DS_Store", "x")
    expect run_command("office.txt boat") == CommandResult { stdout: in_order }

    write_file("boat/scan.jpg", [u8(0xff), 0xd8])
    result = run_command("office.txt boat")
    expect result.exit_code == 1
    expect result.stdout.ends_with(
      "1. scan.jpg\n     Why: It isn't a file of plain text, in UTF-8.\n"
    )
  })
}

test "what stops the office from checking isn't blamed on the skipper" with scenarios {
  with_tool(office_text, wren, () => {
    expect run_command("x boat") == refused(`"x": no such file or folder`)
    expect run_command("office.txt tern") == refused(`"tern": no such file or folder`)
    expect run_command("office.txt").exit_code == 2

    // The fake disk denies even a look at the file, so it's the folder's listing that fails.
    main_host().edit_disk(disk => disk.denied = ["boat/crew.txt"])
    expect run_command("office.txt boat") == refused(`"boat": access is denied`)
  })
}

test "a mistake in the requirements is reported with its line" with scenarios {
  with_tool(office_text, wren, () => {
    write_file("office.txt", "office: Test\nhello\n")
    expect run_command("office.txt boat") == refused(`office.txt:2: expected "label: value"`)
  })
}
