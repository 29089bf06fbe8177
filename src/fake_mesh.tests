// A simulated mesh, in which a call only gets through over radios that are up on the same firmware.
// It fails the test if an order strands a radio, or goes to one that has no intact copy.
import sim
import ./job { Firmware, Job, Pace }
import ./mesh { Mesh }
import ./radios { Radios, Status }

pub const pace = Pace {
  parallel: 8,
  tries: 3,
  timeout: 20s,
  copy_timeout: 10m,
  notice: 30s,
  wait: 2m,
  soak: 10m,
}

pub fn job_for(map: Str, leave: [Str] = []) -> Job {
  town = mesh.parse(map)
  is_given_up = job.given_up_by(town, leave.filter_map(name => town.find(name)))
  Job { mesh: town, firmware: Firmware { version: "2.0", sha256: "feed" }, pace, is_given_up }
}

// A radio goes down this long after its order, and then stays down for the length of a reboot.
const notice_ms = 10_000
const reboot_ms = 60_000

pub type Quirk =
  | healthy
  | down(from_ms: Int, until_ms: Int)
  | only_up(from_ms: Int, until_ms: Int)
  | hangs  // It never answers, and nothing tells the caller so.
  | mute  // It relays, but never answers.
  | slow  // Each answer takes ten seconds.
  | garbles(Int)  // This many copies arrive damaged.
  | falls_back(Int)  // After this many orders it comes back on the old firmware, without its copy.
  | falls_back_and_dies(after_ms: Int)  // It comes back on the old firmware, but only for so long.
  | ignores_orders
  | never_confirms  // It obeys its order, but the confirmation is lost.
  | bricks

pub data FakeRadio {
  quirk: Quirk,
  staged: Text? = none,
  is_new: Bool = false,
  obeyed_at: Int? = none,  // set until the reboot is over
  is_bricked: Bool = false,
  is_awaiting: Bool = true,  // False from its order until it's next heard on the old firmware.
  is_given_up: Bool = false,
  copies: Int = 0,
  reboots: Int = 0,
}

// A healthy radio that an earlier run has switched.
pub const switched_radio = FakeRadio { quirk: :healthy, is_new: true, is_awaiting: false }

pub shared type FakeMesh { pub mesh: Mesh, pub radios: List<FakeRadio> }

pub fn FakeMesh.new(map: Str, quirks: [(Str, Quirk)] = []) -> FakeMesh {
  town = mesh.parse(map)
  radios = town.names.map(name => {
    FakeRadio { quirk: quirks.first_where(entry => entry.0 == name)?.1 else :healthy }
  })

  FakeMesh { mesh: town, radios }
}

// Tells it which radios a run gives up. Those are owed no route, and mustn't get an order.
pub fn FakeMesh.note_given_up(edit self, job: Job) {
  for radio, is_given_up in job.is_given_up { @radios[radio].is_given_up = is_given_up }
}

fn FakeRadio.finish_reboot(edit self) {
  obeyed_at = @obeyed_at else return
  if Sim.now() < obeyed_at + notice_ms + reboot_ms { return }
  @reboots += 1
  @obeyed_at = none
  @staged = none
  @is_bricked = @quirk is :bricks
  if @quirk is :falls_back_and_dies(after_ms) {
    @quirk = :down(obeyed_at + notice_ms + reboot_ms + after_ms, Int.max_value())
    return
  }

  @is_new = not (@quirk is :falls_back(times) and @reboots <= times)
}

fn FakeRadio.is_up(self) -> Bool {
  if @quirk is :down(from, until) and from <= Sim.now() < until { return false }
  if @quirk is :only_up(from, until) and not (from <= Sim.now() < until) { return false }
  if @obeyed_at is some(at) and Sim.now() >= at + notice_ms { return false }
  not @is_bricked and @quirk is not :hangs
}

// The radios that have a route over those that `is_usable` accepts, all on the same firmware.
fn FakeMesh.connected(self, is_usable: fn(FakeRadio) -> Bool) -> List<Size> {
  var found = @mesh.select(radio => @mesh.is_gateway[radio] and is_usable(@radios[radio]))
  var done = 0
  while done < found.size {
    relay = found[done]
    done += 1
    for radio in @mesh.neighbors[relay] {
      if is_usable(@radios[radio]) and @radios[radio].is_new == @radios[relay].is_new {
        found.push_unique(radio)
      }
    }
  }

  found
}

// Returns the radio if a call gets through to it now.
fn FakeMesh.reach(edit self, name: Str) -> Size? {
  for edit radio in @radios { radio.finish_reboot() }
  target = @mesh.find(name) else panic("the worker called a radio that isn't on the map")
  if @radios[target].quirk is :hangs { Sim.delay(3_600_000) }
  if @radios[target].quirk is :slow { Sim.delay(10_000) }
  if @radios[target].quirk is :mute { return none }
  if @connected(radio => radio.is_up()).has(target) { target } else { none }
}

pub FakeMesh is Radios {
  fn status(edit self, name: Str) -> Radios.status {
    target = @reach(name) else return :silent
    edit radio = @radios[target]
    if not radio.is_new and radio.obeyed_at is none { radio.is_awaiting = true }
    :answered(Status { version: if radio.is_new { "2.0" } else { "1.0" }, staged: radio.staged })
  }

  fn stage(edit self, name: Str) -> Radios.stage {
    target = @reach(name) else return :unconfirmed
    edit radio = @radios[target]
    radio.copies += 1
    is_garbled = radio.quirk is :garbles(times) and radio.copies <= times
    radio.staged = if is_garbled { "bad" } else { "feed" }
    :confirmed
  }

  fn switch(edit self, name: Str) -> Radios.switch {
    target = @reach(name) else return :unconfirmed
    if @radios[target].is_new or @radios[target].quirk is :ignores_orders { return :unconfirmed }
    expect @radios[target].staged == "feed" and not @radios[target].is_given_up

    had_routes = @awaiting_with_routes()
    @radios[target].is_awaiting = false
    @radios[target].obeyed_at = @radios[target].obeyed_at else Sim.now()
    expect @awaiting_with_routes() == had_routes.filter(((radio, _)) => radio != target)
    if @radios[target].quirk is :never_confirms { :unconfirmed } else { :confirmed }
  }
}

// Each comes with whether it has a route that doesn't use a radio that's left behind.
fn FakeMesh.awaiting_with_routes(self) -> List<(Size, Bool)> {
  trusted = @connected(radio => radio.is_awaiting and not radio.is_given_up)
  @connected(radio => radio.is_awaiting and (not radio.is_given_up or radio.is_up()))
    .filter(radio => not @radios[radio].is_given_up)
    .sorted()
    .map(radio => (radio, trusted.has(radio)))
}
