// The upgrade itself. Each round starts with a fresh survey, and then takes the one step that
// src/steps.stet chooses.
import system
import tasks
import ./answers { Heard, is_truthful }
import ./backlog
import ./corrections
import ./facts { Facts, is_behind_silence, verdict }
import ./fall_backs { FallBacks }
import ./job { Job }
import ./journal { Journal, Order, Trial, are_alike, is_change_saved }
import ./mesh { Radio }
import ./orders
import ./questions
import ./radios { Radios }
import ./steps { Attempts, next_step }
import ./survey { Scope }
import ./trial_run { Stage, TrialRun }
import ./trials
import ./waves { Standing }

pub data Outcome {
  seen: List<Facts>,  // the last that was seen of each radio
  has_trial: Bool,
  holdouts: List<Text>,         // A trial has passed if there are none.
  trial_to_check: List<Text>?,  // the trial's radios, if the next run is going to check them
}

// Goes as far as it safely can.
pub fn upgrade(job: Job, folder: Path) -> Outcome {
  // A wave is judged by the last survey, and by the journal that's on the disk.
  claim before orders.switch_wave(given, standings, _, record, _, _) {
    identical(given.mesh, job.mesh)
      and is_on_disk(record)
      and is_judged_fairly(job, record, standings)
  }

  // That survey was made after the last wave, and after the watch on its radios.
  claim before orders.switch_wave(_, _, _, record, _, _) {
    record.is_settled and after orders.switch_wave returned _ { survey.survey called }
  }

  // A mesh that's whole isn't split unless every radio that awaits its order is ready.
  claim before orders.switch_wave(_, standings, _, record, _, _) {
    last survey.survey returned heard
      and ((every standing in standings { standing is not :stuck | :silent })
        or any radio, name in job.mesh.names {
          heard.get(radio)?.reply == :silent and record.order_of(name) is :obeyed
        })
  }

  // A radio is only told to switch once it has shown the image's checksum.
  claim before Radios.switch(name) {
    any Radios.status(asked) returned :answered(status) {
      asked == name
        and status.staged == job.firmware.sha256
        and status.version != job.firmware.version
    }
  }

  // No radio is contacted until the trial is recorded.
  claim before Radios.status(_) { trials.adopt returned _ }
  claim before Radios.stage(_) { trials.adopt returned _ }

  // Each round keeps to that trial.
  claim before observe(_, _, record, _, _, _) { keeps_to_trial(job, record) }
  claim before orders.switch_wave(_, _, _, record, _, _) { keeps_to_trial(job, record) }

  // A wave only goes beyond that trial if it has passed, in this run or for good.
  claim before orders.switch_wave(_, _, wave, record, _, _) {
    if record.trial is some(trial) and orders.goes_beyond(job, trial, wave) {
      not job.is_trial_only and (trial.has_passed or has_just_passed(job, trial))
    }
  }

  // The report names the radios that hold it back in the last survey.
  claim if succeeds {
    last trials.holdouts(_, record, seen, _) returned names
      and names == result.holdouts
      and identical(seen, result.seen)
      and result.has_trial == (record.trial is not none)
  }

  // It only calls it passed on the same terms.
  claim if succeeds and result.holdouts.is_empty() {
    last trials.holdouts(_, record, _, _) returned _
      and if record.trial is some(trial) {
        trial.has_passed or has_just_passed(job, trial)
      } else {
        true
      }
  }

  // The journal is only corrected by what the radios have said, in a survey or in a wait.
  claim before corrections.correct_journal(_, heard, _, _, _) { is_truthful(job, heard) }

  // What's reported comes from the last survey, and from the radios that it left out.
  claim if succeeds {
    last observe returned surveyed
      and last ask_left_out(_, _, given, _, _, _) returned seen
      and identical(given, surveyed)
      and identical(seen, result.seen)
  }

  // Nothing is reported until every radio has been asked since the last wave.
  claim if succeeds {
    has_asked_all(job) and after orders.switch_wave returned _ { has_asked_all(job) }
  }

  // Each of these has its own claims about what it saves.
  claim never uses Journal.save except [
    orders.switch_wave,
    orders.settle,
    corrections.correct_journal,
    backlog.save_during,
    trials.adopt,
  ]

  // So do these, about what goes in a draft.
  claim never uses backlog.save_during except [orders.give_orders, questions.ask_and_record]

  _lock = journal.lock(folder)
  var record = journal.load(folder, job.firmware.version)
  trials.adopt(job, edit record, folder)
  mesh = job.mesh
  var trial = TrialRun(mesh, record)
  if not record.is_settled {
    Log.line("waiting for the orders of an earlier run to take effect")
    ordered = mesh.select(radio => record.order_of(mesh.names[radio]) is not :unsent)
    orders.settle(job, ordered, edit record, folder, edit trial.fall_backs)
  }

  var attempts = List.filled(mesh.size(), Attempts {})
  var scope = Scope.in_reach
  loop {
    invariant record.is_settled and is_on_disk(record)
    invariant keeps_to_trial(job, record)
    invariant if record.trial is some(recorded) {
      every radio, name in mesh.names { trial.is_in_trial[radio] == recorded.radios.has(name) }
    }

    invariant if job.is_trial_only { record.has_pending_trial() }
    invariant if trial.soak is :over(failures) {
      last survey.soak(_, soaked, _, _, _) returned found
        and found == failures
        and every radio in 0..mesh.size() { not trial.is_in_trial[radio] or soaked.has(radio) }
    }

    facts = observe(job, attempts, edit record, folder, edit trial.fall_backs, scope)
    prove last survey.survey returned heard
      and facts.map(seen => seen.reply) == heard.map(each => each.reply)
    prove facts.map(seen => seen.order) == mesh.names.map(name => record.order_of(name))

    stage = trial.stage(mesh, record, facts)

    // This is what lets the other radios go, and the report call the trial passed.
    prove if stage is :cleared and record.trial is some(recorded) and not recorded.has_passed {
      has_just_passed(job, recorded)
    }

    match next_step(job, facts, attempts, stage, trial.is_in_trial) {
      :copy_to(radios) => copy_firmware(job, radios, edit attempts)
      :soak => trial.run_soak(job, edit record, folder)
      :switch(wave, standings) => {
        Log.line("switching {system.unquoted_line(mesh.name_list(wave))}")
        orders.switch_wave(job, standings, wave, edit record, folder, edit trial.fall_backs)
        steps.count_wave(edit attempts, wave)
        scope = :in_reach
      }
      :wait_for(radios) =>
        wait_for(job, radios, edit attempts, edit record, folder, edit trial.fall_backs)
      :conclude => {
        outcome = conclude(job, attempts, facts, stage, edit trial, edit record, folder)
        prove if outcome is some(final) and final.holdouts.is_empty() { stage is :cleared }
        if outcome is some(final) { return final }

        // Leaving radios out has been misleading, so none is left out until the next wave.
        scope = :everyone
      }
    }
  }
}

spec fn has_asked_all(job: Job) -> Bool {
  every radio in 0..job.mesh.size() { questions.has_asked(radio) }
}

spec fn is_on_disk(record: Journal) -> Bool {
  if Journal.save called {
    last Journal.save(saved, _) returned _ and are_alike(saved, record)
  } else {
    last journal.load returned loaded and are_alike(loaded, record)
  }
}

// Whether the journal has the trial that was chosen, and nothing but a wave outside it has passed
// it for good since.
spec fn keeps_to_trial(job: Job, record: Journal) -> Bool {
  last trials.choose returned chosen and match chosen {
    none => record.trial is none
    some(first) => record.trial is some(trial)
      and trial.radios == first.radios
      and trial.sha256 == first.sha256
      and (not trial.has_passed
        or first.has_passed
        or any orders.switch_wave(_, _, wave, _, _, _) returned _ {
          orders.goes_beyond(job, first, wave)
        })
  }
}

// Whether each of a trial's radios came through a soak, and is on the new version in a later
// survey, which is the last.
spec fn has_just_passed(job: Job, trial: Trial) -> Bool {
  last survey.soak(_, soaked, _, _, _) returned failed
    and after survey.soak returned _ { survey.survey called }
    and last survey.survey returned heard
    and every name in trial.radios { job.mesh.names.has(name) }
    and every radio, name in job.mesh.names {
      if trial.radios.has(name) {
        soaked.has(radio) and not failed.has(radio) and heard.get(radio)?.reply == :on_new
      }
    }
}

spec fn is_judged_fairly(job: Job, record: Journal, standings: [Standing]) -> Bool {
  recorded = job.mesh.names.map(name => record.order_of(name))
  last survey.survey returned heard
    and heard.size == job.mesh.size()
    and standings.size == heard.size
    and every radio, order in recorded {
      is_fair(
        standings[radio],
        heard[radio],
        order,
        job.is_given_up.get(radio) == true,
        is_behind_silence(job.mesh, heard.map(each => each.reply), recorded, radio),
      )
    }
}

// A radio is owed a route unless it has switched or is left behind, and can only give one if it has
// just answered on the old firmware, and isn't behind a silent relay.
spec fn is_fair(
  standing: Standing,
  heard: Heard,
  order: Order,
  is_given_up: Bool,
  is_behind: Bool,
) -> Bool {
  can_relay = heard.reply is :on_old(_, _) and not is_behind
  has_switched = heard.last_answer is :on_new or (heard.last_answer is :silent and order is :obeyed)
  (standing is :ready | :stuck | :silent) == not (has_switched or is_given_up)
    and (standing is :ready | :stuck) == (can_relay and not is_given_up)
    and (standing is :left) == (can_relay and is_given_up)
    and (standing is not :ready or heard.reply is :on_old(_, true))
}

// Whether a radio's facts agree with what was heard of it, and with the journal.
spec fn is_faithful(job: Job, record: Journal, radio: Int, heard: Heard, facts: Facts) -> Bool {
  job.mesh.names.get(radio) is some(name)
    and facts.reply == heard.reply
    and facts.was_asked == heard.was_asked
    and facts.order == record.order_of(name)
    and facts.is_left == (job.is_given_up.get(radio) == true and facts.order is not :obeyed)
}

// Surveys the mesh, and puts what the radios say together with the journal.
fn observe(
  job: Job,
  attempts: [Attempts],
  edit record: Journal,
  folder: Path,
  edit fall_backs: FallBacks,
  scope: Scope,
) -> List<Facts> {
  proved require record.is_settled
  claim if succeeds { result.size == job.mesh.size() }
  claim if succeeds {
    record.is_settled and record.trial == (old record).trial and is_change_saved(old record, record)
  }

  claim if succeeds {
    last survey.survey returned heard
      and is_truthful(job, heard)
      and corrections.is_corrected(job, heard, old record, record)
      and every radio in 0..result.size {
        is_faithful(job, record, radio, heard[radio], result[radio])
      }
  }

  claim if succeeds {
    last survey.survey returned heard
      and every radio in 0..job.mesh.size() { heard.get(radio)?.reply == result[radio].reply }
  }

  claim if succeeds {
    every radio, seen in result { not seen.was_asked or questions.has_asked(radio) }
  }

  heard = survey.survey(job, edit record, folder, edit fall_backs, scope)
  List.filled_by(job.mesh.size(), radio => {
    facts_of(job, record, radio, heard[radio], attempts[radio])
  })
}

fn facts_of(job: Job, record: Journal, radio: Radio, heard: Heard, tried: Attempts) -> Facts {
  order = record.order_of(job.mesh.names[radio])
  Facts {
    reply: heard.reply,
    order,
    is_left: job.is_given_up[radio] and order is not :obeyed,
    has_refused: tried.waves >= job.pace.tries,
    has_copies_left: tried.copies < job.pace.tries,
    was_asked: heard.was_asked,
  }
}

// Completes the last survey, and says what to report. It's none if that takes a survey of every
// radio, which can't happen after one.
fn conclude(
  job: Job,
  attempts: [Attempts],
  facts: [Facts],
  stage: Stage,  // by that survey
  edit trial: TrialRun,
  edit record: Journal,
  folder: Path,
) -> Outcome? {
  mesh = job.mesh
  seen = ask_left_out(job, attempts, facts, edit record, folder, edit trial.fall_backs)

  // One round can't tell a dead radio from one whose relay was down when it was asked.
  blamed = mesh.select(radio => verdict(mesh, seen, radio) is :missing)
  if blamed.any(radio => verdict(mesh, facts, radio) is not :missing) { return none }

  // A trial that turns out to be back may not have soaked, and the other radios may yet go.
  holdouts = trial.holdouts(mesh, record, seen)
  if stage is :switching | :failed and holdouts.is_empty() { return none }
  Outcome {
    seen,
    has_trial: record.trial is not none,
    holdouts,
    trial_to_check: trials.due_for_check(record),
  }
}

// A relay can carry traffic without answering, and the map can lack a link. So a radio that a
// survey left out may be there after all.
fn ask_left_out(
  job: Job,
  attempts: [Attempts],
  facts: [Facts],
  edit record: Journal,
  folder: Path,
  edit fall_backs: FallBacks,
) -> List<Facts> {
  require facts.size == job.mesh.size()
  claim if succeeds { result.size == job.mesh.size() }
  claim if succeeds {
    every radio, seen in facts { seen.was_asked or questions.has_asked(radio) }
  }

  // Their answers count as a survey's do, and what's known of the other radios stays.
  claim if succeeds {
    last survey.spot_check returned heard
      and is_truthful(job, heard)
      and corrections.is_recorded(job, heard, old record, record)
      and every radio in 0..result.size {
        if facts[radio].was_asked {
          result[radio] == facts[radio]
        } else {
          is_faithful(job, record, radio, heard[radio], result[radio])
        }
      }
  }

  left_out = job.mesh.select(radio => not facts[radio].was_asked)
  prove every radio, seen in facts { seen.was_asked or left_out.has(radio) }
  heard = survey.spot_check(job, left_out, edit record, folder, edit fall_backs)
  List.filled_by(job.mesh.size(), radio => {
    if facts[radio].was_asked { return facts[radio] }
    facts_of(job, record, radio, heard[radio], attempts[radio])
  })
}

// Whether a copy arrived intact is for the next survey to say.
fn copy_firmware(job: Job, radios: [Radio], edit attempts: [Attempts]) {
  if radios.any(radio => attempts[radio].copies > 0) { questions.pause(job) }
  Log.line("copying the firmware to {radios.size} of {job.mesh.size()} radios")
  _ = tasks.map(radios, max_tasks: job.pace.parallel, radio => {
    answer = tasks.limit_waits(job.pace.copy_timeout, () => Radios.stage(job.mesh.names[radio]))
    if tasks.is_canceled() { fail questions.Interrupted {} }
    if answer is :broken(error) { fail error }
  })

  for radio in radios { attempts[radio].copies += 1 }
}

fn wait_for(
  job: Job,
  radios: [Radio],
  edit attempts: [Attempts],
  edit record: Journal,
  folder: Path,
  edit fall_backs: FallBacks,
) {
  Log.line("waiting for {system.unquoted_line(job.mesh.name_list(radios))}")
  _ = survey.watch(job, radios, edit record, folder, edit fall_backs, reply => reply is not :silent)
  for radio in radios { attempts[radio].was_awaited = true }
}
