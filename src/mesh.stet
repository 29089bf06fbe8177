// The link map: which radios there are, which pairs can hear each other, and which are gateways.
import ./routes

// A radio is known by its position in a Mesh, where the radios are sorted by name.
pub type Radio = Size

pub type Mesh {
  pub readonly names: List<Text>,
  pub readonly neighbors: List<List<Radio>>,
  pub readonly is_gateway: List<Bool>,
}
  claim @neighbors.size == @names.size and @is_gateway.size == @names.size
  claim every linked in @neighbors {
    every radio in linked { radio < @names.size }
  }
  // The driver and the journal know a radio by its name alone.
  claim are_distinct(@names)

spec fn are_distinct(names: [Text]) -> Bool {
  every later in 0..names.size {
    every earlier in 0..later { names[earlier] != names[later] }
  }
}

pub data MapError { message: Text }

pub fn Mesh.size(self) -> Size { @names.size }

pub fn Mesh.find(self, name: Str) -> Radio? { @names.find_where(each => each == name) }

// The radios that pass a test, in order.
pub fn Mesh.select(self, is_wanted: fn(Radio) -> Bool) -> List<Radio> {
  var radios = List<Radio>()
  for radio in 0..@size() {
    if is_wanted(radio) { radios.push(radio) }
  }

  radios
}

pub fn Mesh.names_where(self, is_wanted: fn(Radio) -> Bool) -> List<Text> {
  var names = List<Text>()
  for radio, name in @names {
    invariant every other: Text {
      names.has(other) == any done in 0..radio { @names[done] == other and is_wanted(done) }
    }

    invariant names.is_empty() == every done in 0..radio { not is_wanted(done) }

    if is_wanted(radio) { names.push(name) }
  }

  names
}

pub fn Mesh.name_list(self, radios: [Radio]) -> Text {
  radios.map(radio => @names[radio]).join(" ")
}

// Reads lines of the forms `gateway NAME` and `link NAME NAME`. A # starts a comment.
pub fn parse(text: Str) -> Mesh {
  claim if succeeds { routes.is_connected(result) }

  var spellings = Map<Text, Text>(), gateways = Set<Text>(), links = List<(Text, Text)>()
  for index, line in text.trim_prefix("\u{feff}").lines() {
    invariant every key, spelled in spellings { key == spelled.lower_ascii() }

    words = line.cut('#').0.words().list()
    if words.is_empty() { continue }
    match words {
      ["gateway", name] => _ = gateways.add(name)
      ["link", a, b] if a == b => fail at_line(index, "a radio can't link to itself")
      ["link", a, b] => links.push((a, b))
      else => fail at_line(index, "expected `gateway NAME` or `link NAME NAME`")
    }

    for name in words[1..] {
      invariant every key, spelled in spellings { key == spelled.lower_ascii() }

      if not is_name(name) {
        fail at_line(
          index,
          "a name has letters, digits and . _ - :, and begins with a letter or digit",
        )
      }

      // Names are often host names, so two spellings would be one radio that's judged as two.
      spelling = spellings.get_or_insert(name.lower_ascii(), name)
      if spelling != name { fail at_line(index, "{name} was spelled {spelling} earlier") }
    }
  }

  if gateways.is_empty() { fail MapError { message: "there's no gateway" } }
  mesh = assemble(spellings.values().sorted(), gateways, links)
  if first_isolated(mesh) is some(radio) {
    fail MapError { message: "{mesh.names[radio]} has no route to a gateway" }
  }

  mesh
}

fn at_line(index: Int, problem: Str) -> MapError {
  MapError { message: "line {index + 1}: {problem}" }
}

// A name is passed to the driver as an argument, so it can't look like an option or a path.
fn is_name(word: Str) -> Bool {
  first = word.get(0) else return false
  (first.is_letter() or first.is_digit())
    and word.bytes.all(byte => byte.is_letter() or byte.is_digit() or "._-:".has(byte))
}

fn assemble(names: [Text], gateways: Set<Text>, links: [(Text, Text)]) -> Mesh {
  proved require are_distinct(names)

  var positions = Map<Text, Radio>()
  for radio, name in names { positions[name] = radio }

  var neighbors = List.filled(names.size, List<Radio>())
  for (a, b) in links {
    from = positions.get(a) else panic("every linked radio is named")
    to = positions.get(b) else panic("every linked radio is named")
    neighbors[from].push(to)
    neighbors[to].push(from)
  }

  for edit linked in neighbors {
    linked.sort()
    linked.dedup()
  }

  Mesh { names: copy names, neighbors, is_gateway: names.map(name => gateways.has(name)) }
}

fn first_isolated(mesh: Mesh) -> Radio? {
  claim (result is none) == routes.is_connected(mesh)

  can_relay = List.filled(mesh.size(), true)
  prove can_relay == routes.all_but(mesh, [])
  routes.shortest(mesh, can_relay).find_where(route => route is none)
}
