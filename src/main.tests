// These tests run the real main on a simulated machine.
import server/scenarios { CommandResult, run_command }

fn with_tool(scene: fn()) { scenarios.run(main, autostart: false, scene) }

test "a tune may be one argument or several" with scenarios {
  with_tool(() => {
    expect run_command("c e g:2").stderr.contains("C4 E4 G4:2")
    expect run_command("'c e g:2'") == run_command("c e g:2")
  })
}

test "a mistake in the tune is named" with scenarios {
  with_tool(() => {
    expect run_command("C C9") == CommandResult {
      exit_code: 2,
      stderr: "hydra: no head can reach C9: they sing from A0 to C8\n",
    }
  })
}
