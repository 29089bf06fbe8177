// These tests run the real main on a simulated machine.
import server/scenarios { CommandResult, run_command }

const town = "gateway hall\nlink hall barn\nlink hall mill\nlink barn silo\nlink mill silo\n"

fn with_tool(scene: fn()) {
  scenarios.run(main, autostart: false, files: [("town", town), ("bad", "gateway\n")], scene)
}

fn refusal(message: Str) -> CommandResult {
  CommandResult { exit_code: 2, stderr: "meshup: {message}\n" }
}

test "plan prints the waves, or what's wrong with the map" with scenarios {
  with_tool(() => {
    expect run_command("plan town")
      == CommandResult { stdout: "wave 1: silo\nwave 2: barn mill\nwave 3: hall\n" }
    expect run_command("plan bad")
      == refusal("in the map, line 1: expected `gateway NAME` or `link NAME NAME`")
    expect run_command("plan absent") == refusal("\"absent\": no such file or folder")
  })
}
