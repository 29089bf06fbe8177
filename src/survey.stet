// Asks the radios how they are, and corrects the journal by what they say.
import system
import tasks
import ./backlog { Entry }
import ./fall_backs { FallBacks }
import ./job { Firmware, Job }
import ./journal { Journal, Order, are_alike, is_change_saved }
import ./mesh { Radio }
import ./radios { Radios, Status }
import ./trials

pub type Reply = silent | on_old(version: Text, has_firmware: Bool) | on_new

// A radio can be asked several times, and can answer and then fall silent.
pub type Heard {
  pub readonly reply: Reply = :silent,        // to the latest question
  pub readonly last_answer: Reply = :silent,  // This is only silent if it never answered.
  pub readonly was_asked: Bool = false,
}
  claim @reply is :silent or @reply == @last_answer
  claim @was_asked or @last_answer is :silent

fn Heard.add(edit self, reply: Reply) {
  claim @reply == reply and @was_asked
  claim @last_answer == if reply is :silent { old @last_answer } else { reply }

  @was_asked = true
  @reply = reply
  if reply is not :silent { @last_answer = reply }
}

// Whether this radio has itself given a status that means this reply. Silence needs none.
pub spec fn has_said(job: Job, radio: Int, reply: Reply) -> Bool {
  reply is :silent
    or any Radios.status(name) returned :answered(status) {
      job.mesh.names.get(radio) == name and means(job.firmware, status, reply)
    }
}

pub spec fn means(firmware: Firmware, status: Status, reply: Reply) -> Bool {
  match reply {
    :silent => false
    :on_new => status.version == firmware.version
    :on_old(version, has_firmware) => status.version == version
      and version != firmware.version
      and has_firmware == (status.staged == firmware.sha256)
  }
}

// Whether this radio has been in a round of questions that ran to its end.
pub spec fn has_asked(radio: Int) -> Bool {
  any ask_each(_, radios, _, _, _, _, _) returned _ {
    any asked in radios { asked == radio }
  }
}

// A radio may only be left out if it has taken its order and been watched, and isn't a gateway.
spec fn skips_only_switched(job: Job, journal: Journal, heard: [Heard]) -> Bool {
  heard.size == job.mesh.size() and every radio, name in job.mesh.names {
    if heard[radio].was_asked {
      has_asked(radio)
    } else {
      journal.is_settled and journal.order_of(name) is :obeyed and not job.mesh.is_gateway[radio]
    }
  }
}

// Whether each radio that has answered any question is known to have.
pub spec fn misses_no_answer(job: Job, heard: [Heard]) -> Bool {
  every Radios.status(name) returned answer {
    answer is not :answered(_) or any radio in 0..heard.size {
      job.mesh.names.get(radio) == name and heard[radio].last_answer is not :silent
    }
  }
}

pub spec fn is_truthful(job: Job, heard: [Heard]) -> Bool {
  heard.size == job.mesh.size()
    and every radio in 0..heard.size { has_said(job, radio, heard[radio].last_answer) }
}

spec fn adds_only_truth(job: Job, earlier: [Heard], later: [Heard]) -> Bool {
  later.size == earlier.size and every radio in 0..later.size {
    later[radio].last_answer == earlier[radio].last_answer
      or has_said(job, radio, later[radio].last_answer)
  }
}

// Whether this radio has itself given a status that calls for this order.
spec fn is_called_for(job: Job, is_settled: Bool, entry: Entry) -> Bool {
  any Radios.status(name) returned :answered(status) {
    name == entry.name and match entry.order {
      :obeyed => status.version == job.firmware.version
      :in_doubt => status.version != job.firmware.version and not is_settled
      :unsent => status.version != job.firmware.version and is_settled
    }
  }
}

// The work was canceled, so a silence since then says nothing about a radio.
pub data Interrupted {}

pub fn reply_for(firmware: Firmware, status: Status) -> Reply {
  claim (result is :on_new) == (status.version == firmware.version)
  claim if result is :on_old(_, true) { status.staged == firmware.sha256 }

  if status.version == firmware.version { return :on_new }
  :on_old(status.version, status.staged == firmware.sha256)
}

// Whether a survey leaves a radio out until a neighbor answers. One whose relay may be next to
// switch is asked at once, since it needs that relay again if it has fallen back.
fn may_be_cut_off(job: Job, journal: Journal, is_on_trial: [Bool], radio: Radio) -> Bool {
  mesh = job.mesh
  journal.is_settled
    and journal.order_of(mesh.names[radio]) is :obeyed
    and not mesh.is_gateway[radio]
    and not mesh.neighbors[radio].any(relay => {
      journal.order_of(mesh.names[relay]) is :unsent
        and not job.is_left[relay]
        and (is_on_trial[relay] or not is_on_trial[radio])
    })
}

// Whether a relay's reply is a reason to ask its neighbor.
fn exposes(job: Job, is_on_trial: [Bool], heard: [Heard], relay: Radio, radio: Radio) -> Bool {
  match heard[relay].reply {
    :silent => false
    :on_new => true
    // A radio that has fallen back needs its route again. But one from outside its trial stays
    // until the whole trial answers, unless it's left behind.
    :on_old(_, _) =>
      heard[radio].was_asked or not is_on_trial[radio] or is_on_trial[relay] or job.is_left[relay]
  }
}

// Asks every radio that could be heard. One that's cut off is left out until a neighbor answers,
// unless `asks_all` is set.
//
// Answers come at different times, so a radio could seem lost just because its relay was down when
// it was asked. To rule that out, wherever a silent radio is next to one that answers, the neighbor
// is heard both before and after the silence.
pub fn survey(
  job: Job,
  edit journal: Journal,
  folder: Path,
  edit fall_backs: FallBacks,
  asks_all: Bool = false,
) -> List<Heard> {
  claim if succeeds { is_truthful(job, result) and misses_no_answer(job, result) }
  claim if succeeds { is_recorded(job, result, old journal, journal) }
  claim before correct_journal(_, given, _, _, _) { is_truthful(job, given) }
  claim if succeeds { skips_only_switched(job, old journal, result) }

  mesh = job.mesh
  var heard = List.filled(mesh.size(), Heard {})
  is_on_trial = trials.on_trial(mesh, journal)
  first = mesh.select(radio => asks_all or not may_be_cut_off(job, journal, is_on_trial, radio))
  prove every radio in 0..mesh.size() {
    first.has(radio) or may_be_cut_off(job, journal, is_on_trial, radio)
  }

  ask_all(job, first, 1, edit heard, edit journal, folder, edit fall_backs)

  var was_pressed = List.filled(mesh.size(), false)
  loop {
    invariant is_recorded(job, heard, old journal, journal)
    invariant skips_only_switched(job, old journal, heard)

    exposed = mesh.select(radio => {
      heard[radio].reply is :silent
        and not was_pressed[radio]
        and (mesh.is_gateway[radio]
          or mesh.neighbors[radio].any(relay => exposes(job, is_on_trial, heard, relay, radio)))
    })

    if exposed.is_empty() { break }
    ask_all(job, exposed, job.pace.tries, edit heard, edit journal, folder, edit fall_backs)
    for radio in exposed { was_pressed[radio] = true }

    // A radio that has just come back may be the relay that its neighbors lacked.
    for relay in exposed.filter(radio => heard[radio].reply is not :silent) {
      for radio in mesh.neighbors[relay] { was_pressed[radio] = false }
    }
  }

  var lost = mesh.select(radio => heard[radio].was_asked and heard[radio].reply is :silent)
  while not lost.is_empty() {
    invariant is_recorded(job, heard, old journal, journal)
    invariant skips_only_switched(job, old journal, heard)

    witnesses = Set.of(lost.flat_map(radio => mesh.neighbors[radio]))
      .keys()
      .filter(radio => heard[radio].reply is not :silent)
    ask_all(job, witnesses, job.pace.tries, edit heard, edit journal, folder, edit fall_backs)
    lost = witnesses.filter(radio => heard[radio].reply is :silent)
  }

  heard
}

// Gives each of these radios one question.
pub fn ask_once(
  job: Job,
  radios: [Radio],
  edit journal: Journal,
  folder: Path,
  edit fall_backs: FallBacks,
) -> List<Heard> {
  claim if succeeds { is_truthful(job, result) and misses_no_answer(job, result) }
  claim if succeeds { is_recorded(job, result, old journal, journal) }
  claim before correct_journal(_, given, _, _, _) { is_truthful(job, given) }
  claim if succeeds {
    every radio in radios { has_asked(radio) }
  }

  var heard = List.filled(job.mesh.size(), Heard {})
  ask_all(job, radios, 1, edit heard, edit journal, folder, edit fall_backs)
  heard
}

// Keeps asking until every one of these radios has given a reply that `is_back` accepts, or none of
// them has for as long as a reboot can take.
pub fn watch(
  job: Job,
  radios: [Radio],
  edit journal: Journal,
  folder: Path,
  edit fall_backs: FallBacks,
  is_back: fn(Reply) -> Bool,
) -> List<Heard> {
  claim if succeeds { is_truthful(job, result) and misses_no_answer(job, result) }
  claim if succeeds { is_recorded(job, result, old journal, journal) }
  claim before correct_journal(_, given, _, _, _) { is_truthful(job, given) }

  var heard = List.filled(job.mesh.size(), Heard {})
  var away = copy radios, deadline = Clock.monotonic() + job.pace.wait

  // Just after an order, an answer on the old firmware means nothing.
  if not journal.is_settled { sleep(min(job.pace.notice, job.pace.wait)) }
  while not away.is_empty() and Clock.monotonic() < deadline {
    pause(job)
    ask_all(job, away, 1, edit heard, edit journal, folder, edit fall_backs)
    if away.any(radio => is_back(heard[radio].reply)) {
      deadline = Clock.monotonic() + job.pace.wait
    }

    away.retain(radio => not is_back(heard[radio].reply))
  }

  heard
}

// Keeps asking a trial's radios for the length of a soak. It stops as soon as any of them answer on
// the old firmware or miss all their tries, and returns those.
pub fn soak(
  job: Job,
  radios: [Radio],
  edit journal: Journal,
  folder: Path,
  edit fall_backs: FallBacks,
) -> List<Radio> {
  claim if succeeds {
    journal.is_settled == (old journal).is_settled
      and journal.trial == (old journal).trial
      and is_change_saved(old journal, journal)
  }

  // Each radio that isn't returned has answered on the new version during the soak.
  claim if succeeds {
    every radio in radios { result.has(radio) or has_said(job, radio, :on_new) }
  }

  claim before correct_journal(_, given, _, _, _) { is_truthful(job, given) }

  var heard = List.filled(job.mesh.size(), Heard {})
  deadline = Clock.monotonic() + job.pace.soak
  loop {
    sleep(min(job.pace.pause(), job.pace.soak / 60))
    ask_all(job, radios, job.pace.tries, edit heard, edit journal, folder, edit fall_backs)
    failed = radios.filter(radio => heard[radio].reply is not :on_new)
    if not failed.is_empty() or Clock.monotonic() >= deadline { return failed }
  }
}

pub fn pause(job: Job) { sleep(job.pace.pause()) }

fn sleep(time: Duration) {
  if tasks.sleep(time) is not :woke { fail Interrupted {} }
}

// Asks a round of questions. Its answers are saved as they come, and in full before the next, even
// if it's cut short.
fn ask_all(
  job: Job,
  radios: [Radio],
  tries: Int,
  edit heard: [Heard],
  edit journal: Journal,
  folder: Path,
  edit fall_backs: FallBacks,
) {
  claim heard.size == (old heard).size
  claim if succeeds { misses_no_answer(job, heard) }
  claim if succeeds { is_recorded(job, heard, old journal, journal) }
  claim every radio in 0..heard.size {
    (old heard)[radio].last_answer is :silent or heard[radio].last_answer is not :silent
  }

  claim if succeeds {
    every radio in radios { has_asked(radio) }
  }

  claim if succeeds {
    every radio in 0..heard.size {
      heard[radio].was_asked == ((old heard)[radio].was_asked or radios.has(radio))
    }
  }

  claim if succeeds { adds_only_truth(job, old heard, heard) }
  claim before correct_journal(_, given, _, _, _) { adds_only_truth(job, old heard, given) }

  // A draft is made from the same corrections.
  claim before backlog.Backlog.add(_, entry) { is_called_for(job, (old journal).is_settled, entry) }
  claim before backlog.save_during(base, _, _) { identical(base, old journal) }

  var replies = List<Reply>()
  has_drafts = backlog.save_during(journal, folder, add => {
    ask_each(job, radios, tries, journal.is_settled, fall_backs, edit replies, add)
  }) catch e {
    record_replies(job, radios, replies, edit heard, edit journal, folder, edit fall_backs)
    fail e
  }

  record_replies(
    job,
    radios,
    replies,
    edit heard,
    edit journal,
    folder,
    edit fall_backs,
    has_drafts,
  )
}

// Asks the radios in parallel, and passes on what each answer means for the journal as it comes.
fn ask_each(
  job: Job,
  radios: [Radio],
  tries: Int,
  is_settled: Bool,
  fall_backs: FallBacks,
  edit replies: List<Reply>,
  add: concurrent fn(take Entry),
) {
  claim replies.size == radios.size
    and every at in 0..radios.size { has_said(job, radios[at], replies[at]) }
  claim if succeeds {
    every Radios.status(name) returned answer {
      answer is not :answered(_) or any at in 0..radios.size {
        job.mesh.names.get(radios[at]) == name and replies[at] is not :silent
      }
    }
  }

  replies = List.filled(radios.size, Reply.silent)
  tasks.each(edit replies, max_tasks: job.pace.parallel, (at, edit reply) => {
    reply = ask(job, radios[at], tries)

    // This is logged at once, since the run may be stopped before the round ends.
    if fall_backs.is_news(radios[at], reply) {
      Log.line("{system.unquoted_line(job.mesh.names[radios[at]])} fell back to the old firmware")
    }

    if order_after(reply, is_settled) is some(order) {
      add(Entry { name: job.mesh.names[radios[at]], order })
    }
  })
}

fn record_replies(
  job: Job,
  radios: [Radio],
  replies: [Reply],
  edit heard: [Heard],
  edit journal: Journal,
  folder: Path,
  edit fall_backs: FallBacks,
  has_drafts: Bool = false,
) {
  for at, radio in radios {
    invariant every done in 0..at {
      radios[done] < heard.size
        and (replies[done] is :silent or heard[radios[done]].last_answer is not :silent)
    }

    heard[radio].add(replies[at])
    fall_backs.note(radio, replies[at])
  }

  correct_journal(job, heard, edit journal, folder, has_drafts)
}

fn ask(job: Job, radio: Radio, tries: Int) -> Reply {
  claim if succeeds { has_said(job, radio, result) }
  claim if succeeds {
    every Radios.status(name) returned answer {
      job.mesh.names.get(radio) == name and (answer is not :answered(_) or result is not :silent)
    }
  }

  for attempt in 0..tries {
    if attempt > 0 { pause(job) }
    answer = tasks.limit_waits(job.pace.timeout, () => Radios.status(job.mesh.names[radio]))
    match answer {
      :answered(status) => return reply_for(job.firmware, status)
      :broken(error) => fail error
      :silent | :timed_out | :canceled | :malformed => if tasks.is_canceled() {
        fail Interrupted {}
      }
    }
  }

  :silent
}

// A radio that has answered on the old firmware awaits an order, even if it's silent again by now.
// Until its wave's watch is over it may only be slow to go down, so its order is in doubt.
fn order_after(reply: Reply, is_settled: Bool) -> Order? {
  match reply {
    :on_new => :obeyed
    :on_old(_, _) => if is_settled { :unsent } else { :in_doubt }
    :silent => none
  }
}

// Saves the journal if that changes it, or if a draft has taken its place on the disk.
pub fn correct_journal(
  job: Job,
  heard: [Heard],
  edit journal: Journal,
  folder: Path,
  has_drafts: Bool,
) {
  claim before Journal.save(saved, _) {
    is_corrected(job, heard, old journal, saved)
      and saved.is_settled == (old journal).is_settled
      and saved.trial == (old journal).trial
  }

  claim if succeeds { is_recorded(job, heard, old journal, journal) }
  claim if succeeds and has_drafts {
    last Journal.save(saved, _) returned _ and are_alike(saved, journal)
  }

  earlier = copy journal
  for radio, name in job.mesh.names {
    if order_after(heard[radio].last_answer, journal.is_settled) is some(order) {
      journal.set(name, order)
    }
  }

  if journal != earlier or has_drafts { tasks.uncanceled(forever, () => journal.save(folder)) }
}

// Whether the journal has been corrected by what was heard, and any change has been saved.
pub spec fn is_recorded(job: Job, heard: [Heard], earlier: Journal, later: Journal) -> Bool {
  is_corrected(job, heard, earlier, later)
    and later.is_settled == earlier.is_settled
    and later.trial == earlier.trial
    and is_change_saved(earlier, later)
}

// An order is only dropped for a radio that has answered on the old firmware, after its watch.
pub spec fn is_corrected(job: Job, heard: [Heard], earlier: Journal, later: Journal) -> Bool {
  every radio, name in job.mesh.names {
    match heard.get(radio)?.last_answer else :silent {
      :on_new => later.order_of(name) is :obeyed
      :on_old(_, _) => later.order_of(name) == if earlier.is_settled { :unsent } else { :in_doubt }
      :silent => later.order_of(name) == earlier.order_of(name)
    }
  }
    and every name: Text {
      job.mesh.names.has(name) or later.order_of(name) == earlier.order_of(name)
    }
}
