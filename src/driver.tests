import exec { FakeExec, FakeStreams, Script, Scripts }
import semaphore
import sim
import tasks

with Exec, Scripts = FakeExec.new(), Net = FakeStreams.new(), Starts = semaphore.Semaphore.new(1)

const driver = Driver { program: "/opt/driver", image: "image.bin", given_up: Set.of(["mill"]) }

fn status_with(script: Script) -> Radios.status {
  Exec.register("/opt/driver", script)
  with Radios = driver { tasks.limit_waits(20s, () => Radios.status("barn")) }
}

const sha256 = "0123456789abcdef".repeat(4)

test "each call is one run of the driver" {
  expect status_with(Script { steps: [:stdout("1.0 {each(sha256, sha256.upper_ascii())}\n")] })
    == :answered(Status { version: "1.0", staged: sha256 })

  with Radios = driver {
    expect Radios.stage("barn") is :confirmed
    expect Radios.switch("barn") is :confirmed
  }

  expect Exec.calls.map(call => call[1..].join(" "))
    == ["status barn", "copy barn image.bin", "switch barn"]
}

test "a run that fails confirms nothing, whatever it printed" {
  expect status_with(Script { code: 255, steps: [:stdout("2.0\n")] }) is :silent
  with Radios = driver {
    expect Radios.stage("barn") is :unconfirmed
    expect Radios.switch("barn") is :unconfirmed
  }
}

test "a garbled status isn't an answer" {
  output = each(
    "",
    "a b c",
    "\u{1b}[2J",
    "\u{1b}[2J {sha256}",
    "Connection refused",
    "1.0 feed",
    "2".repeat(70_000),
  )
  expect status_with(Script { steps: [:stdout(output)] }) is :silent
}

test "a driver that hangs is stopped" {
  expect status_with(Script { steps: [:stdout("2.0\n"), :sleep(1h)] }) is :silent | :timed_out
  expect Sim.now() < 25_000
}

test "a driver that can't run isn't taken for a silent radio" {
  expect status_with(each(Script { runnable: false }, Script { code: 127 })) is :broken(_)
}

test "126 or 127 is a failed call for a radio that's given up, whichever call it is" {
  Exec.register("/opt/driver", Script { code: each(126, 127), steps: [:stdout("2.0\n")] })
  with Radios = driver {
    expect Radios.status("mill") is :silent
    expect Radios.stage("mill") is :unconfirmed
    expect Radios.switch("mill") is :unconfirmed
  }
}

test "a driver that can't be started is broken, even for a radio that's given up" {
  Exec.register("/opt/driver", Script { runnable: false })
  with Radios = driver { expect Radios.status("mill") is :broken(_) }
}

// Has the terminal stop the driver's next run with SIGTTIN, as it does at a password prompt.
fn prompt_next() {
  Exec.register("/opt/driver", Script { steps: [:stdout("2.0\n"), :sleep(1h)] })
  Exec.wait.answer_next(:stopped(21))
}

test "a call that needs the terminal is a failed call for a radio that's given up" {
  prompt_next()
  with Radios = driver {
    match each("status", "copy", "switch") {
      "status" => expect Radios.status("mill") is :silent
      "copy" => expect Radios.stage("mill") is :unconfirmed
      else => expect Radios.switch("mill") is :unconfirmed
    }
  }
}

test "a call that needs the terminal is an error for any other radio, and names it and the call" {
  prompt_next()
  call = each("status", "copy", "switch")
  problem = "the driver's {call} call for barn needed the terminal"
  error = DriverError { message: "{problem}; mend the driver, or add --leave barn" }
  with Radios = driver {
    match call {
      "status" => expect Radios.status("barn") == :broken(error)
      "copy" => expect Radios.stage("barn") == :broken(error)
      else => expect Radios.switch("barn") == :broken(error)
    }
  }
}
