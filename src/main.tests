// These tests run the real main on a simulated machine.
import server/scenarios { CommandResult, check_all_or_nothing, run_command }

// Runs a test's commands on a machine that has an empty glossary in the folder g.
fn with_glossary(scene: fn()) {
  scenarios.run(main, autostart: false, () => {
    expect run_command("g create") == CommandResult {}
    scene()
  })
}

fn prints(stdout: Str) -> CommandResult { CommandResult { stdout } }

fn refused(exit_code: u8, message: Str) -> CommandResult {
  CommandResult { exit_code, stderr: "glossary: {message}\n" }
}

test "a glossary is created once, and begins empty" with scenarios {
  with_glossary(() => {
    expect run_command("g stats") == prints("terms 0\nnodes 1\nfree slots 0\npages 2\n")
    expect run_command("g create") == refused(1, "that folder already has a glossary")
    expect run_command("other stats")
      == refused(1, "there's no glossary in that folder, so create one first")
    expect run_command("g stats --cache-pages 0").exit_code == 2
    expect run_command("--help").stdout.contains("usage")
  })
}

test "whatever fails, a glossary is created whole or not at all" with scenarios {
  with_glossary(() => check_all_or_nothing("new create", reads: ["new stats"]))
}
