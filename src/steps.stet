// Chooses what an upgrade does next, by the facts of its latest survey.
import ./facts { Facts, behind_silent_relays, is_behind_silence, verdict }
import ./job { Job }
import ./mesh { Radio }
import ./trial_run { Stage }
import ./waves { Standing }

pub type Step =
  | copy_to(radios: List<Radio>)
  | soak
  | switch(wave: List<Radio>, standings: List<Standing>)  // The standings show that it's safe.
  | wait_for(radios: List<Radio>)
  | conclude

// What this run has tried on a radio. Each has a limit, so the rounds come to an end.
pub data Attempts {
  copies: Int = 0,  // since its last order
  waves: Int = 0,
  was_awaited: Bool = false,  // since the last wave
}

// A wave's radios get their tries at a copy afresh, and any radio may be waited for again.
pub fn count_wave(edit attempts: [Attempts], wave: [Radio]) {
  for radio in wave {
    attempts[radio] = Attempts { waves: attempts[radio].waves + 1 }
  }

  for edit tried in attempts { tried.was_awaited = false }
}

pub fn next_step(
  job: Job,
  facts: [Facts],
  attempts: [Attempts],
  stage: Stage,
  is_in_trial: [Bool],
) -> Step {
  // A wave's standings follow from the facts, and from which radios are behind a silent relay.
  claim if result is :switch(_, standings) {
    standings.size == facts.size and every radio, seen in facts {
      standings[radio] == seen.standing(
        is_behind_silence(
          job.mesh,
          facts.map(each => each.reply),
          facts.map(each => each.order),
          radio,
        )
      )
    }
  }

  // The wave is safe by those standings, and only goes beyond a trial that's cleared.
  claim if result is :switch(wave, standings) {
    waves.strands_nobody(job.mesh, standings, wave) and every radio in wave {
      facts.get(radio)?.reply is some(:on_old(_, true))
        and standings.get(radio) == :ready
        and (is_in_trial.get(radio) == true or (stage is :cleared and not job.is_trial_only))
    }
  }

  // A trial that's back isn't reported on until it has been soaked.
  claim if stage is :due_to_soak { result is :copy_to(_) | :soak }

  if stage is :failed or (stage is :cleared and job.is_trial_only) { return :conclude }

  mesh = job.mesh
  lacking = mesh.select(radio => facts[radio].awaits_copy())
  if not lacking.is_empty() { return :copy_to(lacking) }
  if stage is :due_to_soak { return :soak }

  is_behind = behind_silent_relays(mesh, facts)
  standings = List.filled_by(mesh.size(), radio => facts[radio].standing(is_behind[radio]))
  wave = if stage is :cleared {
    waves.next_wave(mesh, standings)
  } else {
    waves.next_trial_wave(mesh, standings, is_in_trial)
  }

  if not wave.is_empty() and may_switch(facts, standings) { return :switch(wave, standings) }

  absent = mesh.select(radio => is_expected(job, facts, radio) and not attempts[radio].was_awaited)
  if absent.is_empty() { :conclude } else { :wait_for(absent) }
}

// A mesh that's still whole isn't split unless every radio is ready. Once some have been cut off,
// going on with the part that can be finished brings them back.
fn may_switch(facts: [Facts], standings: [Standing]) -> Bool {
  facts.any(radio => radio.reply is :silent and radio.order is :obeyed)
    or not standings.any(standing => standing is :stuck | :silent)
}

// Whether a silent radio is worth waiting for. One that has switched can't be heard before its
// relays, so it's only waited for once they're back.
fn is_expected(job: Job, facts: [Facts], radio: Radio) -> Bool {
  facts[radio].reply is :silent and match facts[radio].order {
    :unsent => not facts[radio].is_left
    :in_doubt => true
    :obeyed => verdict(job.mesh, facts, radio) is :missing
  }
}
