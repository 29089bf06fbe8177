import system { FakeDisk }

with Fs, Disk, FileInfo, FileControl = FakeDisk.new()

test "a new folder has no orders, and saved ones are read back" {
  _lock = lock("state")
  var journal = load("state", "2.0")
  expect journal.order_of("barn") is :unsent and journal.is_settled

  journal.orders["barn"] = :in_doubt
  journal.orders["mill"] = :obeyed
  journal.is_settled = false
  journal.trial = each(none, some(Trial { radios: ["barn"], sha256: "feed", has_passed: true }))
  journal.save("state")
  expect load("state", "2.0") == journal
}

test "a journal with no trial is read and written as it was before there were any" {
  saved = `{"version":"2.0","orders":{"mill":"obeyed"},"is_settled":true}`
  io.save("./orders.json", saved)
  journal = load(".", "2.0")
  expect journal.trial is none and json.encode(journal) == saved
}

test "another upgrade's orders aren't taken for this one's" {
  _lock = lock("state")
  Journal { version: "2.0" }.save("state")
  expect load("state", "3.0") fails JournalError {
    message: "the state folder belongs to the upgrade to 2.0",
  }
}

test "a damaged journal isn't taken for an empty one" {
  _lock = lock("state")
  io.save("state/orders.json", each("", `{"version":"2.0","orders":{"barn":"maybe"}}`))
  expect load("state", "2.0") fails JournalError { .. }
}

test "a journal that can't be read isn't taken for an empty one" {
  io.make_folders("state/orders.json")
  expect load("state", "2.0") fails io.Error { reason: :is_folder, .. }
}

test "two workers can't share a folder" {
  _lock = lock("state")
  expect lock("state") fails JournalError { message: "another upgrade is using the state folder" }
}
