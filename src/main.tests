// These tests run the real main on a simulated machine.
import exec { Script }
import server/scenarios { CommandResult, run_command, write_file }

const town = "gateway hall\nlink hall barn\nlink hall mill\nlink barn silo\nlink mill silo\n"

fn with_tool(scene: fn()) {
  scenarios.run(main, autostart: false, files: [("town", town), ("bad", "gateway\n")], scene)
}

fn refusal(message: Str) -> CommandResult {
  CommandResult { exit_code: 2, stderr: "meshup: {message}\n" }
}

test "plan prints the waves, or what's wrong with the map" with scenarios {
  with_tool(() => {
    expect run_command("plan town")
      == CommandResult { stdout: "wave 1: silo\nwave 2: barn mill\nwave 3: hall\n" }
    expect run_command("plan bad")
      == refusal("in the map, line 1: expected `gateway NAME` or `link NAME NAME`")
    expect run_command("plan absent") == refusal("\"absent\": no such file or folder")
  })
}

const upgrade_town = "upgrade town image --to 2.0 --driver /opt/driver --state state"

fn with_image(scene: fn()) {
  with_tool(() => {
    write_file("image", "firmware")
    scene()
  })
}

test "a mesh that's all upgraded exits with 0" with scenarios {
  with_image(() => {
    Exec.register("/opt/driver", Script { steps: [:stdout("2.0\n")] })
    result = run_command(upgrade_town)
    expect result.exit_code == 0 and result.stdout.starts_with("Upgraded: 4\n  barn\n")
    expect run_command(upgrade_town.replace("2.0", "3.0"))
      == refusal("the state folder belongs to the upgrade to 2.0")
  })
}

test "a mesh whose gateway is down exits with 1" with scenarios {
  with_image(() => {
    Exec.register("/opt/driver", Script { code: 255 })
    result = run_command(upgrade_town)
    expect result.exit_code == 1
    expect result.stdout.contains("Missing: 1\n  hall:") and result.stdout.contains("Unknown: 3\n")
  })
}

test "a mistake is refused before any radio is contacted" with scenarios {
  set_time_limit(120s)
  with_image(() => {
    Exec.register("/opt/driver", Script {})
    expect run_command("{upgrade_town} --leave shed")
      == refusal("--leave names shed, which isn't on the map")
    for option in ["--parallel 0", "--tries 0", "--wait 0s", "--timeout 0s"] {
      expect run_command("{upgrade_town} {option}").exit_code == 2
    }

    write_file("image", "")
    expect run_command(upgrade_town) == refusal("the firmware image is empty")
    expect Exec.calls.is_empty()
  })
}
