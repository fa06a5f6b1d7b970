// These tests run the real main on a simulated machine.
import server/scenarios { CommandResult, run_command, write_file }

fn with_tool(scene: fn()) { scenarios.run(main, autostart: false, scene) }

fn refused(message: Str) -> CommandResult {
  CommandResult { exit_code: 2, stderr: "clearance: {message}\n" }
}

test "a mistake in the requirements is reported with its line" with scenarios {
  with_tool(() => {
    write_file("rules", "office: Test\nhello\n")
    expect run_command("rules") == refused(`rules:2: expected "label: value"`)
    expect run_command("x") == refused(`"x": no such file or folder`)
  })
}
