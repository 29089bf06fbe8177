// These tests run the real main on a simulated machine.
import exec { Script }
import json
import server/scenarios { CommandResult, read_file, run_command, write_file }

with scenarios

const town = "gateway hall\nlink hall barn\nlink hall mill\nlink barn silo\nlink mill silo\n"

fn with_tool(scene: fn()) {
  scenarios.run(main, autostart: false, files: [("town", town), ("bad", "gateway\n")], scene)
}

fn refusal(message: Str) -> CommandResult {
  CommandResult { exit_code: 2, stderr: "meshup: {message}\n" }
}

test "plan prints the waves, or what's wrong with the map" {
  with_tool(() => {
    expect run_command("plan town")
      == CommandResult { stdout: "wave 1: silo\nwave 2: barn mill\nwave 3: hall\n" }
    expect run_command("plan bad")
      == refusal("in the map, line 1: expected `gateway NAME` or `link NAME NAME`")
    expect run_command("plan absent") == refusal("\"absent\": no such file or folder")
  })
}

test "plan goes by the nearest gateway, and ignores comments and a repeated link" {
  with_tool(() => {
    write_file(
      "town",
      """
        # Two gateways, and a ring.
        gateway hall
        link hall mill  # 5 GHz
        link mill farm
        link farm barn
        link barn school
        link school hall
        link barn silo
        link mill hall
        gateway tower
        link tower farm
        """,
    )
    expect run_command("plan town") == CommandResult {
      stdout: "wave 1: silo\nwave 2: barn\nwave 3: farm mill school\nwave 4: hall tower\n",
    }
  })
}

const spare_town =
  "gateway gw\ngateway spare\nlink gw mill\nlink mill farm\nlink spare farm\nlink spare barn\n"

test "plan prints a trial's waves first, or what's wrong with the trial" {
  with_tool(() => {
    write_file("town", spare_town)
    expect run_command("plan town --trial spare --trial barn") == CommandResult {
      stdout: "trial wave 1: barn\ntrial wave 2: spare\nwave 1: farm\nwave 2: mill\nwave 3: gw\n",
    }

    expect run_command("plan town --trial spare")
      == refusal("the trial is refused; no route without the trial: barn")
  })
}

const upgrade_town = "upgrade town image --to 2.0 --driver /opt/driver --state state"

fn with_image(scene: fn()) {
  with_tool(() => {
    write_file("image", "firmware")
    scene()
  })
}

test "a mesh that's all upgraded exits with 0" {
  with_image(() => {
    Exec.register("/opt/driver", Script { steps: [:stdout("2.0\n")] })
    result = run_command(upgrade_town)
    expect result.exit_code == 0 and result.stdout.starts_with("Upgraded: 4\n  barn\n")
    expect run_command(upgrade_town.replace("2.0", "3.0"))
      == refusal("the state folder belongs to the upgrade to 2.0")
  })
}

test "a mesh whose gateway is down exits with 1" {
  with_image(() => {
    Exec.register("/opt/driver", Script { code: 255 })
    result = run_command(upgrade_town)
    expect result.exit_code == 1
    expect result.stdout.contains("Missing: 1\n  hall:") and result.stdout.contains("Unknown: 3\n")
  })
}

test "a mistake is refused before any radio is contacted" {
  set_time_limit(120s)
  with_image(() => {
    // If a damaged copy of these commands is accepted, it finds nothing to wait for.
    Exec.register("/opt/driver", Script { steps: [:stdout("2.0\n")] })
    expect run_command("{upgrade_town} --leave shed")
      == refusal("--leave names shed, which isn't on the map")
    for option in ["--parallel 0", "--tries 0", "--wait 0s", "--timeout 0s", "--soak 0s"] {
      expect run_command("{upgrade_town} {option}").exit_code == 2
    }

    write_file("image", "")
    expect run_command(upgrade_town) == refusal("the firmware image is empty")
    expect Exec.calls.is_empty()
  })
}

// The SHA-256 of the image that `with_image` writes.
const image_sha256 = "c3bf47ea1f4a4a605470313cacb3a44f4a461f68c6faeab07e737610cb5ac835"

// Makes the driver's status for one radio print this, or fail.
fn set_status(name: Str, output: Str?) {
  script = if output is some(text) { Script { steps: [:stdout(text)] } } else { Script { code: 1 } }
  Exec.register("/opt/driver", script, ["status", name])
}

fn runs_of(action: Str) -> Int { Exec.calls.count(call => call[1] == action) }

test "an upgrade that's finished but for the radios left behind exits with 0" {
  run_as_written()
  with_image(() => {
    Exec.register("/opt/driver", Script { steps: [:stdout("2.0\n")] })
    for name in ["barn", "mill", "silo"] { set_status(name, none) }
    expect run_command("{upgrade_town} --leave barn").exit_code == 1

    // The silo has no route without both, so it's left with them.
    result = run_command("{upgrade_town} --leave barn --leave mill")
    expect result.exit_code == 0
    expect result.stdout.contains("  silo: was left behind, and may only be out of reach\n")
  })
}

test "only a radio that shows the image's own checksum is switched" {
  run_as_written()
  with_image(() => {
    Exec.register("/opt/driver", Script { steps: [:stdout("1.0 {image_sha256}\n")] })
    set_status("mill", "1.0 {image_sha256.replace("c", "d")}\n")
    result = run_command("{upgrade_town} --tries 2")
    expect result.exit_code == 1
      and result.stdout.contains("mill: runs 1.0, and has no intact copy")
    expect runs_of("copy") == 2 and runs_of("switch") == 0

    set_status("mill", "1.0 {image_sha256}\n")
    _ = run_command("{upgrade_town} --tries 1")
    expect Exec.calls.filter(call => call[1] == "switch").map(call => call[2]) == ["silo"]
  })
}

test "a checksum in upper case is the image's too" {
  run_as_written()
  with_image(() => {
    Exec.register("/opt/driver", Script { steps: [:stdout("1.0 {image_sha256.upper_ascii()}")] })
    _ = run_command("{upgrade_town} --tries 1 --wait 1s")
    expect runs_of("copy") == 0 and runs_of("switch") == 1
  })
}

test "the checksum covers all of a large image" {
  run_as_written()
  with_tool(() => {
    write_file("image", "firmware".repeat(40_000))
    status = "1.0 ea38430508ee17d3939a480dba6f74597a28778d9421c911ead94ca524cfdf0b"
    Exec.register("/opt/driver", Script { steps: [:stdout(status)] })
    _ = run_command("{upgrade_town} --tries 1 --wait 1s")
    expect runs_of("copy") == 0 and runs_of("switch") == 1
  })
}

// Ways to get a word that's no SHA-256.
type Damage = cut(Place) | extend(Place) | overwrite(Place, NotHex)
type Place = Int where 1 <= it <= 64
type NotHex = u8 where it is '!'..='~' and it is not '0'..='9' | 'a'..='f' | 'A'..='F'

test "a status whose second word is no SHA-256 is logged, and changes nothing in the state folder" (
  damage: Damage,
  is_new: Bool,
  order: journal.Order,
) {
  run_as_written()
  set_time_limit(120s)
  word = match damage {
    :cut(place) => image_sha256[..place - 1] + image_sha256[place..]
    :extend(place) => image_sha256 + image_sha256[..place]
    :overwrite(place, byte) => "{image_sha256[..place - 1]}{Char(byte)}{image_sha256[place..]}"
  }

  orders = Map.of(["barn", "hall", "mill", "silo"], name => (copy name, order))
  saved = json.encode(journal.Journal { version: "2.0", orders })
  with_image(() => {
    write_file("state/orders.json", saved)
    status = "{if is_new { "2.0" } else { "1.0" }} {word}\n"
    Exec.register("/opt/driver", Script { steps: [:stdout(status)] })
    result = run_command("{upgrade_town} --tries 1 --wait 1ms")
    expect read_file("state/orders.json") == saved
    expect result.stderr.contains("\"hall\": the driver's status isn't")
    expect result.stdout.starts_with("Upgraded: 0\nStill on the old firmware: 0\n")
  })
}

// How long an upgrade of the town takes when each run of the driver for `action` hangs.
fn time_with_hanging(action: Str, status: Str, options: Str) -> Duration {
  Exec.register("/opt/driver", Script { steps: [:stdout(status)] })
  Exec.register("/opt/driver", Script { steps: [:sleep(24h)] }, [action])
  start = Clock.monotonic()
  expect run_command("{upgrade_town} --tries 1 {options}").exit_code == 1
  Clock.monotonic() - start
}

test "copies are limited by --copy-timeout, and go --parallel at a time" {
  run_as_written()
  with_image(() => {
    (parallel, rounds) = each((1, 4), (2, 2), (4, 1))
    options = "--timeout 10s --copy-timeout 100s --parallel {parallel}"
    expect 100s * rounds <= time_with_hanging("copy", "1.0", options) < 100s * rounds + 5s
  })
}

test "an order is limited by --timeout, and then watched for --wait" {
  run_as_written()
  with_image(() => {
    options = "--timeout 10s --copy-timeout 100s --wait 30s"
    expect 40s <= time_with_hanging("switch", "1.0 {image_sha256}", options) < 45s
  })
}

test "a radio isn't asked anything for --notice after its order" {
  run_as_written()
  with_image(() => {
    Exec.register("/opt/driver", Script { steps: [:stdout("1.0 {image_sha256}")] })
    (notice, questions) = each(("20500ms", 40), ("50500ms", 10), ("1h", 0))
    _ = run_command("{upgrade_town} --tries 1 --wait 60s --notice {notice}")

    // The silo is asked each second for the rest of the watch, and in the two surveys.
    expect Exec.calls.count(call => call[1..] == ["status", "silo"]) == questions + 2
  })
}

test "126 or 127 ends the run, and the message names the radio, the call and the code" {
  run_as_written()
  with_image(() => {
    (action, status) = each(("status", "1.0"), ("copy", "1.0"), ("switch", "1.0 {image_sha256}"))
    Exec.register("/opt/driver", Script { steps: [:stdout(status)] })
    code = each(126, 127)
    Exec.register("/opt/driver", Script { code }, [action, "silo"])
    result = run_command(upgrade_town)
    expect result.exit_code == 2 and result.stdout == ""
    problem = "the driver's {action} call for silo exited with {code}"
    expect result.stderr.ends_with("meshup: {problem}; mend the driver, or add --leave silo\n")
  })
}

// The report and the exit code when every call for one radio gets this code, and the log.
fn run_with_failing(name: Str, code: Int, options: Str) -> (Text, Int, Text) {
  Exec.register("/opt/driver", Script { steps: [:stdout("1.0 {image_sha256}")] })
  for action in ["status", "copy", "switch"] {
    Exec.register("/opt/driver", Script { code }, [action, name])
  }

  result = run_command("{upgrade_town} --tries 1 --wait 1s {options}")
  (result.stdout, result.exit_code, result.stderr)
}

type Leaving { barn: Bool, mill: Bool, silo: Bool, hall: Bool }

test "126 or 127 is like any failed call for a radio that's given up, and names any other" (
  leaving: Leaving,
  failing: u8,
  order: u8,
  is_126: Bool,
) {
  run_as_written()
  set_time_limit(120s)
  radios = [
    ("hall", leaving.hall, leaving.hall),
    ("barn", leaving.barn, leaving.barn or leaving.hall),
    ("mill", leaving.mill, leaving.mill or leaving.hall),
    ("silo", leaving.silo, leaving.silo or leaving.hall or (leaving.barn and leaving.mill)),
  ]

  options = radios.filter(radio => radio.1).map(radio => "--leave {radio.0}").join(" ")
  (name, _, is_given_up) = radios[Int(failing) % radios.size]
  code = if is_126 { 126 } else { 127 }
  orders = Map.of_pairs([(copy name, journal.Order.all[Int(order) % 3])])
  saved = json.encode(journal.Journal { version: "2.0", orders })
  with_image(() => {
    write_file("state/orders.json", saved)
    (printed, exit_code, log) = run_with_failing(name, code, options)
    expect log.lines().any(line => line.contains(name) and line.contains("{code}"))
    if not is_given_up {
      expect exit_code == 2 and printed == ""
      return
    }

    write_file("state/orders.json", saved)
    (usual_report, usual_code, _) = run_with_failing(name, 255, options)
    expect exit_code == usual_code and exit_code != 2 and printed == usual_report
  })
}

test "the report ends with the trial's line, and a trial that hasn't passed exits with 1" {
  run_as_written()
  with_image(() => {
    write_file("town", spare_town)
    Exec.register("/opt/driver", Script { steps: [:stdout("2.0")] })
    upgrade_trial = "{upgrade_town} --wait 1s --soak 1s"
    expect run_command("{upgrade_trial} --trial spare --trial barn").exit_code == 0

    (silent, options, exit_code, line) = each(
      ("mill", "", 1, "Trial passed"),
      ("mill", "--trial-only", 0, "Trial passed"),
      ("barn", "--trial-only", 1, "Trial not passed: barn"),
      ("barn", "--leave barn", 1, "Trial not passed: barn"),
    )

    set_status(silent, none)
    result = run_command("{upgrade_trial} {options}")
    expect result.exit_code == exit_code and result.stdout.ends_with("\n{line}\n")
  })
}

test "a trial radio that's left behind before its order is confirmed still makes the exit code 1" {
  run_as_written()
  with_image(() => {
    write_file("town", spare_town)
    trial = journal.Trial { radios: ["barn", "spare"], sha256: image_sha256 }
    orders: Map<Text, journal.Order> = Map.of_pairs([("barn", :in_doubt)])
    write_file("state/orders.json", json.encode(journal.Journal { version: "2.0", orders, trial }))
    Exec.register("/opt/driver", Script { steps: [:stdout("2.0")] })
    set_status("barn", none)
    result = run_command("{upgrade_town} --wait 1s --leave barn")
    expect result.exit_code == 1 and result.stdout.ends_with("Trial not passed: barn\n")
  })
}

test "a soak takes ten minutes by default" {
  run_as_written()
  with_image(() => {
    write_file("town", "gateway hall")
    Exec.register("/opt/driver", Script { steps: [:stdout("2.0")] })
    start = Clock.monotonic()
    expect run_command("{upgrade_town} --trial hall").exit_code == 0
    expect 10m <= Clock.monotonic() - start < 10m + 10s
  })
}
