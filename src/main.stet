// meshup: upgrades a mesh of rooftop radios over the mesh itself, without stranding any of them.
import cli
import codec
import io
import semaphore
import sha256 { Sha256 }
import sockets
import system
import ./driver { Driver }
import ./facts
import ./job { Count, Firmware, Job, Pace }
import ./journal
import ./mesh { Mesh }
import ./orders
import ./questions
import ./radios { DriverError, Radios }
import ./report
import ./trials
import ./upgrade
import ./waves

// Every order goes through the function that has to be shown a safe wave.
claim never uses Radios.switch except [orders.switch_wave]

// That's only called by the function whose claims tie a wave to the radios' answers.
claim never uses orders.switch_wave except [upgrade.upgrade]

// Upgrades a mesh's radios from the far edges inward.
data Options { command: Command }

type Command =
  | plan(map: cli.File, Plan)  // print the order of an upgrade, without contacting any radio
  // copy the firmware, switch the radios and report
  | upgrade(map: cli.File, image: cli.File, Upgrade)

type Version = Text where driver.is_version(it), "must be one word of ASCII"
type Span = Duration where it > 0s, "must be more than 0s"

data Plan {
  trial: List<Text>,  // switch this radio before those that aren't in the trial
}

data Upgrade {
  to: Version,               // the version that a radio reports once it's upgraded
  driver: cli.Setting,       // the program that talks to a radio
  state: cli.File,           // the folder that records this upgrade's orders
  leave: List<Text>,         // give up on this radio, and on those that have no route without it
  trial: List<Text>,         // switch this radio first, and the rest only if it keeps answering
  trial_only: Bool,          // stop after the trial
  parallel: Count = 32,      // how many radios to contact at once
  tries: Count = 3,          // how often to try a question, a copy or an order
  timeout: Span = 20s,       // the time limit for a question or an order
  copy_timeout: Span = 15m,  // the time limit for a copy
  notice: Span = 30s,        // the longest that a radio stays up after its order
  wait: Span = 5m,           // the longest that a radio takes to come back after its order
  soak: Span = 10m,          // how long a trial's radios have to keep answering
}

Options is cli.Cli { command as "COMMAND" }

Plan is cli.Cli { trial as "--trial NAME" }

Upgrade is cli.Cli {
  to as "--to VERSION",
  driver as "--driver PROGRAM",
  state as "--state FOLDER",
  leave as "--leave NAME",
  trial as "--trial NAME"
}

// A reason that the command can't go on, in words for the operator.
data Problem { message: Text }

fn read_map(file: cli.File) -> Mesh {
  mesh.parse(io.read_text(file.path())) catch mesh.MapError(e) {
    fail Problem { message: "in the map, {e.message}" }
  }
}

fn print_plan(map: cli.File, options: Plan) -> u8 {
  town = read_map(map)
  trials.check(town, options.trial, List.filled(town.size(), false))
  is_in_trial = trials.members(town, options.trial)
  all_waves = waves.rehearse(town, trials.radios_of(town, is_in_trial))
  var plan = ""
  for (label, is_trial) in [("trial wave", true), ("wave", false)] {
    for index, wave in all_waves.filter(wave => is_in_trial[wave[0]] == is_trial) {
      plan += "{label} {index + 1}: {town.name_list(wave)}\n"
    }
  }

  io.write_stdout(plan)
  0
}

fn digest_of(image: Path) -> Text {
  var hash = Sha256.new()
  io.open(image).read_with(chunk => hash.add(chunk))
  if hash.size() == 0 { fail Problem { message: "the firmware image is empty" } }
  codec.hex(hash.digest())
}

fn read_job(map: cli.File, image: cli.File, options: Upgrade) -> Job {
  claim if succeeds {
    result.trial == options.trial and result.is_trial_only == options.trial_only
  }

  town = read_map(map)
  named = options.leave.map(name => {
    town.find(name) else fail Problem { message: "--leave names {name}, which isn't on the map" }
  })

  Job {
    mesh: town,
    firmware: Firmware { version: options.to, sha256: digest_of(image.path()) },
    pace: Pace {
      parallel: options.parallel,
      tries: options.tries,
      timeout: options.timeout,
      copy_timeout: options.copy_timeout,
      notice: options.notice,
      wait: options.wait,
      soak: options.soak,
    },
    is_given_up: job.given_up_by(town, named),
    trial: options.trial,
    is_trial_only: options.trial_only,
  }
}

fn run_upgrade(map: cli.File, image: cli.File, options: Upgrade) -> u8 {
  // It prints the report on what the upgrade last saw, and nothing else.
  claim if succeeds {
    last upgrade.upgrade(done, _) returned outcome
      and last report.report(town, shown, _) returned text
      and identical(town, done.mesh)
      and shown == outcome.seen
      and io.printed()
        == if outcome.has_trial {
          text.bytes + report.trial_line(outcome.holdouts).bytes
        } else {
          text.bytes
        }
  }

  // It exits with 0 just if any trial has passed, and either that's all that was asked for, or each
  // radio has answered on the new version or was left behind.
  claim if succeeds {
    last upgrade.upgrade(done, _) returned outcome
      and done.is_trial_only == options.trial_only
      and result
        == if outcome.holdouts.is_empty()
            and (options.trial_only
              or every radio in outcome.seen { radio.reply is :on_new or radio.is_left }) {
                0
              } else {
                1
              }
  }

  request = read_job(map, image, options)
  program = Driver {
    program: options.driver.setting(),
    image: image.path(),
    given_up: request.given_up_names(),
  }

  outcome = with driver.Starts = semaphore.Semaphore.new(1), Radios = program {
    upgrade.upgrade(request, options.state.path())
  }

  var text = report.report(request.mesh, outcome.seen, outcome.trial_to_check)
  if outcome.has_trial { text += report.trial_line(outcome.holdouts) }
  io.write_stdout(text)
  is_done = options.trial_only or facts.is_complete(outcome.seen)
  if is_done and outcome.holdouts.is_empty() { 0 } else { 1 }
}

fn complain(message: Str) -> u8 { io.report(2, "meshup: {system.unquoted_line(message)}") }

fn run(command: Command) -> u8 {
  {
    match command {
      :plan(map, options) => print_plan(map, options)
      :upgrade(map, image, options) => run_upgrade(map, image, options)
    }
  } catch e {
    match e {
      questions.Interrupted(_) | io.Error { reason: :canceled, .. } =>
        complain("stopped; run the same command to go on")
      Problem(problem) => complain(problem.message)
      DriverError(error) => complain(error.message)
      journal.JournalError(error) => complain(error.message)
      trials.TrialError(error) => complain(error.message)
      io.Error(error) => complain("{error}")
    }
  }
}

fn main() -> u8 {
  options = cli.read<Options>("meshup") catch e { return cli.report(e) }

  // A wave's orders are finished and recorded before a signal ends the run. Each has its own time
  // limit, and a second Ctrl-C doesn't wait.
  (exit_code, received) =
    sockets.until_signal([:int, :term, :hup], forever, () => run(options.command))
  if received is some(signal) { Signals.exit_with_signal(signal) }
  exit_code
}
