// Corrects the journal by what the radios have said.
import tasks
import ./answers { Heard, Reply }
import ./backlog { Entry }
import ./job { Job }
import ./journal { Journal, Order, are_alike, is_change_saved }
import ./radios { Radios }

// A radio that has answered on the old firmware awaits an order, even if it's silent again by now.
// Until its wave's watch is over it may only be slow to go down, so its order is in doubt.
pub fn order_after(reply: Reply, is_settled: Bool) -> Order? {
  match reply {
    :on_new => :obeyed
    :on_old(_, _) => if is_settled { :unsent } else { :in_doubt }
    :silent => none
  }
}

// Saves the journal if that changes it, or if a draft has taken its place on the disk.
pub fn correct_journal(
  job: Job,
  heard: [Heard],
  edit journal: Journal,
  folder: Path,
  has_drafts: Bool,
) {
  claim before Journal.save(saved, _) {
    is_corrected(job, heard, old journal, saved)
      and saved.is_settled == (old journal).is_settled
      and saved.trial == (old journal).trial
  }

  claim if succeeds { is_recorded(job, heard, old journal, journal) }
  claim if succeeds and has_drafts {
    last Journal.save(saved, _) returned _ and are_alike(saved, journal)
  }

  earlier = copy journal
  for radio, name in job.mesh.names {
    if order_after(heard[radio].last_answer, journal.is_settled) is some(order) {
      journal.set(name, order)
    }
  }

  if journal != earlier or has_drafts { tasks.uncanceled(forever, () => journal.save(folder)) }
}

// Whether the journal has been corrected by what was heard, and any change has been saved.
pub spec fn is_recorded(job: Job, heard: [Heard], earlier: Journal, later: Journal) -> Bool {
  is_corrected(job, heard, earlier, later)
    and later.is_settled == earlier.is_settled
    and later.trial == earlier.trial
    and is_change_saved(earlier, later)
}

// An order is only dropped for a radio that has answered on the old firmware, after its watch.
pub spec fn is_corrected(job: Job, heard: [Heard], earlier: Journal, later: Journal) -> Bool {
  every radio, name in job.mesh.names {
    match heard.get(radio)?.last_answer else :silent {
      :on_new => later.order_of(name) is :obeyed
      :on_old(_, _) => later.order_of(name) == if earlier.is_settled { :unsent } else { :in_doubt }
      :silent => later.order_of(name) == earlier.order_of(name)
    }
  }
    and every name: Text {
      job.mesh.names.has(name) or later.order_of(name) == earlier.order_of(name)
    }
}

// Whether this radio has itself given a status that calls for this order.
pub spec fn is_called_for(job: Job, is_settled: Bool, entry: Entry) -> Bool {
  any Radios.status(name) returned :answered(status) {
    name == entry.name and match entry.order {
      :obeyed => status.version == job.firmware.version
      :in_doubt => status.version != job.firmware.version and not is_settled
      :unsent => status.version != job.firmware.version and is_settled
    }
  }
}
