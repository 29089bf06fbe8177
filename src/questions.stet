// Asks radios how they are, a round at a time. The caller chooses which.
import system
import tasks
import ./answers { Heard, Reply, adds_only_truth, has_said, misses_no_answer, reply_for }
import ./backlog { Entry }
import ./corrections { correct_journal, is_called_for, is_recorded, order_after }
import ./fall_backs { FallBacks }
import ./job { Job }
import ./journal { Journal }
import ./mesh { Radio }
import ./radios { Radios }

// The work was canceled, so a silence since then says nothing about a radio.
pub data Interrupted {}

// Whether this radio has been in a round of questions that ran to its end.
pub spec fn has_asked(radio: Int) -> Bool {
  any ask_in_parallel(_, radios, _, _, _, _, _) returned _ {
    any asked in radios { asked == radio }
  }
}

pub fn pause(job: Job) { sleep(job.pace.pause()) }

pub fn sleep(time: Duration) {
  if tasks.sleep(time) is not :woke { fail Interrupted {} }
}

// Asks a round of questions. Its answers are saved as they come, and in full before the next, even
// if it's cut short.
pub fn ask_and_record(
  job: Job,
  radios: [Radio],
  tries: Int,
  edit heard: [Heard],
  edit journal: Journal,
  folder: Path,
  edit fall_backs: FallBacks,
) {
  claim heard.size == (old heard).size
  claim if succeeds { misses_no_answer(job, heard) }
  claim if succeeds { is_recorded(job, heard, old journal, journal) }
  claim every radio in 0..heard.size {
    (old heard)[radio].last_answer is :silent or heard[radio].last_answer is not :silent
  }

  claim if succeeds {
    every radio in radios { has_asked(radio) }
  }

  claim if succeeds {
    every radio in 0..heard.size {
      heard[radio].was_asked == ((old heard)[radio].was_asked or radios.has(radio))
    }
  }

  claim if succeeds { adds_only_truth(job, old heard, heard) }
  claim before correct_journal(_, given, _, _, _) { adds_only_truth(job, old heard, given) }

  // A draft is made from the same corrections.
  claim before backlog.Backlog.add(_, entry) { is_called_for(job, (old journal).is_settled, entry) }
  claim before backlog.save_during(base, _, _) { identical(base, old journal) }

  var replies = List<Reply>()
  has_drafts = backlog.save_during(journal, folder, add => {
    ask_in_parallel(job, radios, tries, journal.is_settled, fall_backs, edit replies, add)
  }) catch e {
    record_replies(job, radios, replies, edit heard, edit journal, folder, edit fall_backs)
    fail e
  }

  record_replies(
    job,
    radios,
    replies,
    edit heard,
    edit journal,
    folder,
    edit fall_backs,
    has_drafts,
  )
}

// Asks the radios in parallel, and passes on what each answer means for the journal as it comes.
fn ask_in_parallel(
  job: Job,
  radios: [Radio],
  tries: Int,
  is_settled: Bool,
  fall_backs: FallBacks,
  edit replies: List<Reply>,
  add: concurrent fn(take Entry),
) {
  claim replies.size == radios.size
    and every at in 0..radios.size { has_said(job, radios[at], replies[at]) }
  claim if succeeds {
    every Radios.status(name) returned answer {
      answer is not :answered(_) or any at in 0..radios.size {
        job.mesh.names.get(radios[at]) == name and replies[at] is not :silent
      }
    }
  }

  replies = List.filled(radios.size, Reply.silent)
  tasks.each(edit replies, max_tasks: job.pace.parallel, (at, edit reply) => {
    reply = ask_until_answered(job, radios[at], tries)

    // This is logged at once, since the run may be stopped before the round ends.
    if fall_backs.is_news(radios[at], reply) {
      Log.line("{system.unquoted_line(job.mesh.names[radios[at]])} fell back to the old firmware")
    }

    if order_after(reply, is_settled) is some(order) {
      add(Entry { name: job.mesh.names[radios[at]], order })
    }
  })
}

fn record_replies(
  job: Job,
  radios: [Radio],
  replies: [Reply],
  edit heard: [Heard],
  edit journal: Journal,
  folder: Path,
  edit fall_backs: FallBacks,
  has_drafts: Bool = false,
) {
  for at, radio in radios {
    invariant every done in 0..at {
      radios[done] < heard.size
        and (replies[done] is :silent or heard[radios[done]].last_answer is not :silent)
    }

    heard[radio].add(replies[at])
    fall_backs.note(radio, replies[at])
  }

  correct_journal(job, heard, edit journal, folder, has_drafts)
}

// Asks one radio, up to `tries` times.
fn ask_until_answered(job: Job, radio: Radio, tries: Int) -> Reply {
  claim if succeeds { has_said(job, radio, result) }
  claim if succeeds {
    every Radios.status(name) returned answer {
      job.mesh.names.get(radio) == name and (answer is not :answered(_) or result is not :silent)
    }
  }

  for attempt in 0..tries {
    if attempt > 0 { pause(job) }
    answer = tasks.limit_waits(job.pace.timeout, () => Radios.status(job.mesh.names[radio]))
    match answer {
      :answered(status) => return reply_for(job.firmware, status)
      :broken(error) => fail error
      :silent | :timed_out | :canceled | :malformed => if tasks.is_canceled() {
        fail Interrupted {}
      }
    }
  }

  :silent
}
