// The record of orders. A radio that has switched is silent until its relays follow, so without
// this a second run couldn't tell it from one that's down.
import io
import json { Json }

pub type Order =
  | unsent
  // It may have been sent, but the radio hasn't confirmed it or seems to have fallen back.
  | in_doubt
  | obeyed  // The radio confirmed it, or has been seen on the new firmware.

// The radios that try an image before any other is told to switch.
pub data Trial {
  radios: List<Text>,  // sorted by name
  sha256: Text,
  has_passed: Bool = false,  // for good, since a radio outside it has been ordered
}

pub data Journal {
  version: Text,
  orders: Map<Text, Order> = Map(),

  // False from just before a wave's orders until its radios have had time to reboot. Meanwhile, one
  // that answers on the old firmware may be about to go down.
  is_settled: Bool = true,
  trial: Trial? = none,
}

pub Journal is Json { is_saved = true }

pub data JournalError { message: Text }

pub fn Journal.order_of(self, name: Str) -> Order { @orders.get(name) else :unsent }

pub fn Journal.set(edit self, name: Str, order: Order) {
  if order is :unsent { _ = @orders.swap_remove(name) } else { @orders[name] = order }
}

// Whether it has any radio as switched or in doubt.
pub fn Journal.has_orders(self) -> Bool {
  claim result == any name: Text { @order_of(name) is not :unsent }

  @orders.any((_, order) => order is not :unsent)
}

// Whether it has a trial that has yet to pass for good.
pub fn Journal.has_pending_trial(self) -> Bool { @trial is some(trial) and not trial.has_passed }

// Keeps other workers out of the folder until it's dropped.
pub fn lock(folder: Path) -> io.Lock {
  io.make_folders(folder)
  io.lock("{folder}/", wait: 0s) catch io.Error { reason: :busy, .. } {
    fail JournalError { message: "another upgrade is using the state folder" }
  }
}

pub fn load(folder: Path, version: Str) -> Journal {
  saved = io.read("{folder}/orders.json") catch io.Error { reason: :missing, .. } {
    return Journal { version }
  }

  journal = json.decode_saved<Journal>(saved) catch e {
    fail JournalError { message: "the state folder's orders.json is damaged: {e}" }
  }

  if journal.version != version {
    fail JournalError { message: "the state folder belongs to the upgrade to {journal.version}" }
  }

  journal
}

pub fn Journal.save(self, folder: Path) {
  claim if succeeds {
    any io.save(_, contents, durable) returned _ { durable and contents == json.encode(self).bytes }
  }

  io.save("{folder}/orders.json", json.encode(self))
}

// Whether this is the journal that was saved last.
pub spec fn was_saved(journal: Journal) -> Bool {
  last Journal.save(saved, _) returned _ and identical(saved, journal)
}

// Whether the disk has kept up with a journal that began as `earlier`.
pub spec fn is_change_saved(earlier: Journal, later: Journal) -> Bool {
  if Journal.save called {
    last Journal.save(saved, _) returned _ and are_alike(saved, later)
  } else {
    are_alike(earlier, later)
  }
}

// This is `==`, in a form that a proof can carry from one journal to the next.
pub spec fn are_alike(a: Journal, b: Journal) -> Bool {
  a.version == b.version
    and a.is_settled == b.is_settled
    and a.trial == b.trial
    and every name: Text { a.orders.get(name) == b.orders.get(name) }
}
