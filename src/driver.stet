// Reaches the radios by running the operator's driver program, once for each call.
import exec { any_argument }
import semaphore
import system
import tasks
import ./radios { DriverError, Radios, Status }

// Starting a program holds up every task. So calls start one at a time, or a burst of thousands
// would keep the first answers off the disk for seconds.
pub shared port Starts = semaphore.Semaphore

pub data Driver {
  program: Setting,
  image: Path,
  given_up: Set<Text>,  // the names of those in `Job.is_given_up`
}

pub Driver is Radios {
  fn status(self, name: Str) -> Radios.status {
    command: Command = "{@program} status {any_argument(name)}"
    output = @run("status", name, command, :default) catch error { return :broken(error) }
    if parse_status(output else return :silent) is some(status) { return :answered(status) }
    Log.line("{name}: the driver's status isn't `VERSION` or `VERSION SHA256`")
    :silent
  }

  fn stage(self, name: Str) -> Radios.stage {
    command: Command = "{@program} copy {any_argument(name)} {any_argument(@image)}"
    output = @run("copy", name, command, :discard) catch error { return :broken(error) }
    if output is none { :unconfirmed } else { :confirmed }
  }

  fn switch(self, name: Str) -> Radios.switch {
    command: Command = "{@program} switch {any_argument(name)}"
    output = @run("switch", name, command, :discard) catch error { return :broken(error) }
    if output is none { :unconfirmed } else { :confirmed }
  }
}

// A status is two words. This only stops a radio that's gone wrong from filling the memory.
const max_status_bytes = 1 << 16

// Returns the output of a run that succeeded, or none if the driver didn't get through.
fn Driver.run(self, call: Str, name: Str, command: Command, output: exec.Stdio) -> List<u8>? {
  // Once the driver has started, nothing that it does ends the upgrade for a radio that's given up.
  claim if fails and @given_up.has(name) {
    any exec.run failed error { error.result.status is :not_runnable | :failed(_) }
  }

  _ = semaphore.with_permit(Starts, () => tasks.sleep(0s)) catch tasks.CancelReason(_) {
    return none
  }

  options = exec.Start { output, error: :inherit }
  ended = exec.run(command, options, max_output_bytes: max_status_bytes) catch e {
    match e.result.status {
      :timed_out | :canceled | :too_large | :exited(_) | :killed(_) => return none
      :not_runnable | :failed(_) => fail DriverError { message: "can't run the driver: {e}" }
      :needs_terminal => {
        @report_fault(call, name, "needed the terminal")
        return none
      }
    }
  }

  // These are a shell's codes for a command that it couldn't start, here or on the radio.
  if ended.status is :exited(code) and code is 126 | 127 {
    @report_fault(call, name, "exited with {code}")
  }

  copy ended.output_if_ok()
}

// A fault that only the operator can mend ends the run, unless its radio is given up.
fn Driver.report_fault(self, call: Str, name: Str, fault: Str) {
  claim succeeds == @given_up.has(name)

  problem = "the driver's {call} call for {name} {fault}"
  if not @given_up.has(name) {
    fail DriverError { message: "{problem}; mend the driver, or add --leave {name}" }
  }

  Log.line("{system.unquoted_line(problem)}; going on, since it's left behind")
}

fn parse_status(output: [u8]) -> Status? {
  claim if result is some(status) and status.staged is some(sha256) {
    sha256.size == 64 and every digit in sha256.bytes { digit is '0'..='9' | 'a'..='f' }
  }

  match (try output.utf8()).words().list() {
    [version] if is_version(version) => Status { version, staged: none }
    [version, sha256] if is_version(version) and is_sha256(sha256) => Status {
      version,
      staged: sha256.lower_ascii(),
    }
    else => none
  }
}

fn is_sha256(word: Str) -> Bool {
  word.size == 64 and word.bytes.all(byte => byte.to_digit(16) is not none)
}

// A version goes in the report, so a radio mustn't be able to put control characters in it.
pub fn is_version(word: Str) -> Bool {
  not word.is_empty() and word.bytes.all(byte => byte is '!'..='~')
}
