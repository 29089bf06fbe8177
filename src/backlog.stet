// Saves answers while the rest of their round of calls is still under way, so that a call that
// hangs can't keep them off the disk. One task does the saving, a batch at a time, so no call waits
// for it.
import tasks
import ./journal { Journal, Order }

// What an answer means for the journal.
pub data Entry { name: Text, order: Order }

// How long an entry waits for others to share its save. Most rounds are over by then.
const batch_time = 200ms

const changed = tasks.Notify.new()

// A proof doesn't follow a value from one task to another. So it's proved in three parts that a
// draft only has true entries: each round claims that those it adds are true, a backlog gives out
// just what was added, and `save_during` saves only what it was given.
type Backlog { entries: List<Entry> = [], is_closed: Bool = false }

fn Backlog.add(edit self, take entry: Entry) {
  claim @entries == old @entries + [entry]

  @entries.push(entry)
  changed.wake_all()
}

fn Backlog.remove_all(edit self) -> List<Entry> {
  claim result == old @entries and @entries.is_empty()

  replace(edit @entries, [])
}

fn Backlog.close(edit self) {
  claim @entries == old @entries

  @is_closed = true
  changed.wake_all()
}

fn Backlog.is_empty(self) -> Bool { @entries.is_empty() }

fn Backlog.is_over(self) -> Bool { @is_closed }

shared port Unsaved = Backlog { add, remove_all, close, is_empty, is_over }

// Runs a round of calls, and meanwhile saves drafts of the journal with the entries that it's
// given. The caller still has to record and save the whole round. Returns whether a draft may be
// on the disk.
pub fn save_during<E>(
  journal: Journal,
  folder: Path,
  round: fn(concurrent fn(take Entry)) fails E,
) -> Bool {
  claim before Journal.save(saved, _) { is_draft_of(journal, saved) }

  with Unsaved = Backlog {} {
    (_, has_drafts) = tasks.all(
      () => {
        round(entry => Unsaved.add(entry)) catch e {
          Unsaved.close()
          fail e
        }

        Unsaved.close()
      },
      // After a cancel, the round's calls can still take a while to end.
      () => tasks.uncanceled(forever, () => save_drafts(journal, folder)),
    )

    has_drafts
  }
}

// Whether the task that saves drafts has been given this entry.
pub spec fn was_handed_over(name: Str, order: Order) -> Bool {
  any Backlog.remove_all returned entries {
    any entry in entries { entry.name == name and entry.order == order }
  }
}

pub spec fn is_draft_of(journal: Journal, draft: Journal) -> Bool {
  draft.version == journal.version
    and draft.is_settled == journal.is_settled
    and draft.trial == journal.trial
    and every name: Text {
      draft.order_of(name) == journal.order_of(name) or was_handed_over(name, draft.order_of(name))
    }
}

fn save_drafts(journal: Journal, folder: Path) -> Bool {
  claim if not result { Journal.save never called }

  var draft = copy journal, has_drafts = false, has_failed = false
  loop {
    _ = changed.wait_until(() => has_failed or not Unsaved.is_empty() or Unsaved.is_over())
    if changed.wait_until(batch_time, () => Unsaved.is_over()) { return has_drafts }
    news = Unsaved.remove_all().filter(entry => entry.order != draft.order_of(entry.name))
    if news.is_empty() and not has_failed { continue }
    for entry in news { draft.set(entry.name, entry.order) }

    // To fail here would stop a wave halfway. If the disk stays broken, the round's own save fails.
    has_drafts = true
    draft.save(folder) catch e {
      if not has_failed { Log.line("can't save the latest answers yet: {e}") }
      has_failed = true
      continue
    }

    has_failed = false
  }
}
