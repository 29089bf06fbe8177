import sim
import system { FakeDisk }
import tasks
import ./facts { Facts, verdict }
import ./fake_mesh { FakeMesh, FakeRadio, Quirk, job_for }
import ./job { Pace }
import ./journal { Order }
import ./questions { Interrupted }
import ./radios { Radios, Status }

const chain = "gateway a\nlink a b\nlink b c"

with Fs, Disk, FileInfo, FileControl = FakeDisk.new()

fn survey_from(job: Job, take orders: Journal) -> List<Heard> {
  var fall_backs = FallBacks(job.mesh, orders)
  survey(job, edit orders, ".", edit fall_backs)
}

fn watch_from(job: Job, take orders: Journal, radios: [Radio], is_back: fn(Reply) -> Bool) {
  var fall_backs = FallBacks(job.mesh, orders)
  _ = watch(job, radios, edit orders, ".", edit fall_backs, is_back)
}

fn replies_to(job: Job) -> List<Reply> {
  survey_from(job, Journal { version: "2.0" }).map(heard => heard.reply)
}

fn who_answers(job: Job) -> Text {
  replies = replies_to(job)
  job.mesh.name_list(job.mesh.select(radio => replies[radio] is not :silent))
}

test "a survey tells the versions and the copies apart" with Radios = FakeMesh.new(chain) {
  Radios.radios[0].staged = "feed"
  Radios.radios[1].staged = "bad"
  Radios.radios[2].is_new = true
  expect replies_to(job_for(chain)) == [:on_old("1.0", true), :on_old("1.0", false), :silent]

  Radios.radios[0].is_new = true
  Radios.radios[1].is_new = true
  expect replies_to(job_for(chain)) == [:on_new, :on_new, :on_new]
}

test "a radio that hangs is given up on" with Radios = FakeMesh.new(chain, [("b", :hangs)]) {
  expect who_answers(job_for(chain)) == "a"
  expect Sim.now() < 120_000
}

test "a radio is asked again once its relay is back"
    with Radios = FakeMesh.new(chain, [("b", :down(0, 3000))]) {
  expect who_answers(job_for(chain)) == "a b c"
}

// c is next to d, which answers all along but on the other firmware.
const late_relays = "{chain}\nlink c d\ngateway d"

test "a radio is asked again once its relay is back, even if it's been asked for another's sake"
    with Radios = FakeMesh.new(late_relays, [("a", :down(0, 3000)), ("b", :down(0, 5000))]) {
  Radios.radios[3].is_new = true
  expect who_answers(job_for(late_relays)) == "a b c d"
}

test "in whatever order its relays return, a radio that's up all along is never missing" {
  run_as_written()
  map = "gateway a\ngateway b\nlink a c\nlink b d\nlink c d\nlink a d"
  job = Job { ..job_for(map), pace: Pace { ..fake_mesh.pace, parallel: each(1, 8) } }
  var fake = FakeMesh.new(map)
  for edit radio in fake.radios {
    radio = FakeRadio {
      quirk: each(Quirk.healthy, :down(0, 3000), :down(0, 5000)),
      is_new: each(false, true),
    }
  }

  radios = copy fake.radios
  replies = with Radios = take fake { replies_to(job) }
  seen = List.filled_by(replies.size, radio => {
    Facts { reply: replies[radio], order: if radios[radio].is_new { :obeyed } else { :unsent } }
  })

  for radio, actual in radios {
    if actual.quirk is :healthy { expect verdict(job.mesh, seen, radio) is not :missing }
  }
}

test "a relay that answers and then goes down doesn't vouch for the radio behind it"
    with Radios = FakeMesh.new(chain, [("b", :down(1000, 999_000)), ("c", :down(0, 1500))]) {
  expect who_answers(job_for(chain)) == "a"
}

test "a gateway is asked again" with Radios = FakeMesh.new(chain, [("a", :down(0, 1000))]) {
  expect who_answers(job_for(chain)) == "a b c"
}

test "a relay that misses one question still vouches for the radio behind it"
    with Radios = FakeMesh.new(chain, [("b", :down(3000, 5000)), ("c", :down(0, 999_000))]) {
  expect who_answers(job_for(chain)) == "a b"
}

test "when a relay goes down during a survey, its own relay is asked again too"
    with Radios = FakeMesh.new(chain, [("a", :down(1000, 999_000)), ("c", :down(0, 999_000))]) {
  expect who_answers(job_for(chain)) == ""
}

// Surveys with these orders in the journal, and returns the radios that got a question.
fn who_is_asked(job: Job, orders: Journal) -> Text {
  heard = survey_from(job, orders)
  asked = Set.of(Radios.status.calls.map(call => call.args.name))
  for radio, name in job.mesh.names { expect heard[radio].was_asked == asked.has(name) }
  asked.keys().sorted().join("")
}

fn switched(names: [Str]) -> Journal {
  Journal { version: "2.0", orders: Map.of(names, name => (copy name, Order.obeyed)) }
}

const long_chain = "{chain}\nlink c d\nlink d e"

test "a radio behind one that's cut off is only left out once it has switched and been watched"
    with Radios = FakeMesh.new(long_chain) {
  for edit radio in Radios.radios[1..] { radio.is_new = true }
  (order, is_settled, asked) = each(
    (Order.obeyed, true, "ab"),
    (Order.in_doubt, true, "abd"),
    (Order.unsent, true, "abcde"),
    (Order.obeyed, false, "abcde"),
  )

  var orders = Journal { ..switched(["b", "c", "e"]), is_settled }
  orders.set("d", order)
  expect who_is_asked(job_for(long_chain), orders) == asked
}

test "a relay that's left behind is only a reason to ask a switched radio while it answers"
    with Radios = FakeMesh.new(long_chain) {
  for edit radio in Radios.radios[2..] { radio.is_new = true }
  (is_dead, asked) = each((false, "abc"), (true, "ab"))
  Radios.radios[1].is_bricked = is_dead
  expect who_is_asked(job_for(long_chain, ["b"]), switched(["c", "d", "e"])) == asked
}

test "a survey starts at the gateways, and follows the radios that answer on either firmware"
    with Radios = FakeMesh.new(long_chain) {
  is_new = each(false, true)
  for edit radio in Radios.radios { radio.is_new = is_new }
  (dead, asked) = each((0, "a"), (2, "abc"), (4, "abcde"))
  Radios.radios[dead].is_bricked = true
  expect who_is_asked(job_for(long_chain), switched(["a", "b", "c", "d", "e"])) == asked
}

// The trial is c, d and e. Its gateway c is down, and e is also next to b.
const beside_trial = "gateway a\nlink a b\ngateway c\nlink c d\nlink d e\nlink b e"

test "a trial radio isn't asked for the sake of an old route that has to stay"
    with Radios = FakeMesh.new(beside_trial, [("c", :down(0, 999_000))]) {
  for edit radio in Radios.radios[3..] { radio.is_new = true }
  (radios, has_passed, leave, asked) = each(
    ("c d e", false, "", "abc"),
    ("c d e", true, "", "abce"),
    ("c d e", false, "b", "abce"),
    ("b c d e", false, "", "abce"),
    ("c d", false, "", "abce"),
  )

  trial = journal.Trial {
    radios: radios.words().map(name => copy name),
    sha256: "feed",
    has_passed,
  }

  orders = Journal { ..switched(["c", "d", "e"]), trial }
  expect who_is_asked(job_for(beside_trial, [leave]), orders) == asked
}

test "a trial radio that has missed a question gets its tries, even beside an old route that stays"
    with Radios = FakeMesh.new(beside_trial, [("c", :down(0, 999_000))]) {
  Radios.radios[4].quirk = :down(0, 1000)
  trial = journal.Trial { radios: ["c", "d", "e"], sha256: "feed" }
  heard = survey_from(job_for(beside_trial), Journal { version: "2.0", trial })
  expect heard[4].reply is :on_old(_, _)
}

test "radios are asked at the same time, up to the limit" {
  sim.set_max_delay(0ms)
  names = List.filled_by(16, n => "r{n}")
  map = names.map(name => "gateway {name}").join("\n")
  with Radios = FakeMesh.new(map, names.map(name => (name[..], :slow))) {
    _ = replies_to(job_for(map))
  }

  expect 20_000 <= Sim.now() < 21_000
}

test "a watch lasts as long as radios keep coming back"
    with Radios = FakeMesh.new(chain, [("b", :down(0, 100_000)), ("c", :down(0, 200_000))]) {
  watch_from(job_for(chain), Journal { version: "2.0" }, [1, 2], reply => reply is not :silent)
  expect 200_000 <= Sim.now() < 205_000
}

test "after a wave, a watch is quiet for the shorter of --notice and --wait, and lasts for --wait"
    with Radios = FakeMesh.new(chain) {
  sim.set_max_delay(0ms)
  (notice, wait, quiet) =
    each((1h, 300ms, 300ms), (61s, 60s, 60s), (60s, 60s, 60s), (30s, 60s, 30s))
  job = Job { ..job_for(chain), pace: Pace { ..fake_mesh.pace, notice, wait } }
  orders = Journal { version: "2.0", is_settled: false }
  _ = tasks.all(
    () => watch_from(job, orders, [2], reply => reply is :on_new),
    () => {
      _ = tasks.sleep(quiet)
      expect Radios.status never called
    },
  )

  expect Sim.now() == wait.ms() and Radios.status.calls.is_empty() == (quiet == wait)
}

test "each kind of answer is on the disk within a second, while another question hangs"
    with Radios = FakeMesh.new(chain, [("b", :hangs)]) {
  (is_new, is_settled, earlier, later) = each(
    (true, true, Order.unsent, Order.obeyed),
    (true, false, Order.in_doubt, Order.obeyed),
    (false, true, Order.obeyed, Order.unsent),
    (false, true, Order.in_doubt, Order.unsent),
    (false, false, Order.obeyed, Order.in_doubt),
  )

  Radios.radios[0].is_new = is_new
  orders = Journal { version: "2.0", orders: Map.of_pairs([("a", earlier)]), is_settled }
  orders.save(".")
  _ = tasks.all(
    () => survey_from(job_for(chain), orders),
    () => {
      _ = tasks.sleep(1s)
      saved = journal.load(".", "2.0")
      expect saved.order_of("a") == later and saved.is_settled == is_settled
    },
  )
}

test "a canceled survey reports nothing" with Radios = FakeMesh.new(chain, [("b", :hangs)]) {
  job = Job { ..job_for(chain), pace: Pace { ..fake_mesh.pace, tries: each(1, 3) } }
  expect tasks.limit_waits(5s, () => replies_to(job)) fails Interrupted {}
}

test "a cancel doesn't stop the save that ends a round, which has a fall-back from 50 ms before"
    with Radios = FakeMesh.new(chain, [("b", :hangs)]) {
  sim.set_max_delay(0ms)
  orders = Journal { version: "2.0", orders: Map.of_pairs([("a", Order.obeyed)]) }
  orders.save(".")

  // That's too soon for a draft, so only the round's own save can keep a's answer.
  expect tasks.cancel_when(
    () => survey_from(job_for(chain), orders),
    () => _ = tasks.sleep(50ms),
  ) fails Interrupted {}
  expect journal.load(".", "2.0").order_of("a") is :unsent
}

// A radio that gives these answers in turn, and then stays on the new version: N for that version,
// o for the old one, and - for none.
shared type Scripted { answers: Map<Text, Text>, asked: Map<Text, Int> = Map() }

Scripted is Radios {
  fn status(edit self, name: Str) -> Radios.status {
    answer = @answers[name].get(@asked.get(name) else 0) else 'N'
    @asked.increment(name)
    if answer == '-' { return :silent }
    :answered(Status { version: if answer == 'N' { "2.0" } else { "1.0" }, staged: none })
  }

  fn stage(edit self, _name: Str) -> Radios.stage { panic("a soak only asks") }

  fn switch(edit self, _name: Str) -> Radios.switch { panic("a soak only asks") }
}

// Soaks a and b with three tries, and returns those that fail.
fn soak_failures(a: Str, b: Str, pace: Pace = fake_mesh.pace) -> Text {
  job = Job { ..job_for(chain), pace }
  var orders = Journal { version: "2.0" }, fall_backs = FallBacks(job.mesh, orders)
  with Radios = Scripted { answers: Map.of_pairs([("a", copy a), ("b", copy b)]) } {
    job.mesh.name_list(soak(job, [0, 1], edit orders, ".", edit fall_backs))
  }
}

test "a soak is failed by one answer on the old firmware, or by --tries misses in a row" {
  (a, b, failed) = each(
    ("", "", ""),
    ("--N--N--", "N-N--", ""),
    ("", "NN---", "b"),
    ("NNo", "", "a"),
    ("N--o", "N---", "a b"),
  )

  expect soak_failures(a, b) == failed
  expect (Sim.now() >= 600_000) == (failed == "")
}

test "a soak lasts for --soak, and keeps asking, however long --wait is" {
  sim.set_max_delay(0ms)
  (wait, soak_time, rounds) = each((2m, 10m, 300), (1h, 6s, 60))
  pace = Pace { ..fake_mesh.pace, wait, soak: soak_time }
  expect soak_failures("N".repeat(rounds) + "o", "", pace) == "" and Sim.now() == soak_time.ms()

  // Misses that begin with the last round are followed up.
  expect soak_failures("N".repeat(rounds - 1) + "---", "", pace) == "a"
}

test "a fall-back that a soak hears is saved" {
  expect soak_failures("No", "") == "a"
  saved = journal.load(".", "2.0")
  expect saved.order_of("a") is :unsent and saved.order_of("b") is :obeyed
}
