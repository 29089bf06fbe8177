import ./answers { Reply }
import ./facts { behind_silent_relays }
import ./journal { Order }
import ./mesh

const upgraded = Facts { reply: :on_new, order: :obeyed }
const dark = Facts { reply: :silent, order: :obeyed }
const ready = Facts { reply: :on_old("1.0", true) }

fn visits_in(town: Mesh, facts: [Facts]) -> List<Visit> {
  visits(town, facts, behind_silent_relays(town, facts))
}

// The roofs of the chain a - b - c. One that holds up the upgrade has a "!".
fn roofs_of(a: Facts, b: Facts, c: Facts) -> Text {
  town = mesh.parse("gateway a\nlink a b\nlink b c")
  visits_in(town, [a, b, c])
    .map(visit => town.names[visit.radio] + if visit.is_holding_up { "!" } else { "" })
    .join(" ")
}

test roofs_of {
  upgraded, upgraded, upgraded                            => ""
  upgraded, dark, dark                                    => "b"
  ready, dark, dark                                       => ""
  ready, Facts { reply: :silent, order: :in_doubt }, dark => "b!"
  upgraded, Facts { reply: :silent }, dark                => "b"
  ready, ready, Facts { ..ready, is_left: true }          => ""
  ready, Facts { ..ready, is_left: true }, dark           => "b"
}

// A plain model: the hidden radios that can be reached from a roof over other hidden ones.
fn behind(town: Mesh, roof: Radio, is_hidden: [Bool]) -> List<Radio> {
  var found = town.neighbors[roof].filter(radio => is_hidden[radio])
  for _ in 0..town.size() {
    for radio in found.flat_map(relay => town.neighbors[relay]) {
      if is_hidden[radio] { found.push_unique(radio) }
    }
  }

  found
}

// A radio of a generated mesh. Its links go to earlier radios, and most radios are silent.
data Sample { links: (u8, u8), reply: u8, order: Order }
type Samples = List<Sample> where 1 <= it.size <= 12

test "roofs that hold things up come first, and then each uncovers the most radios" (
  samples: Samples,
) {
  var map = "gateway r10\n"
  for at in 1..samples.size {
    (first, second) = samples[at].links
    map += "link r{10 + at} r{10 + Int(first) % at}\nlink r{10 + at} r{10 + Int(second) % at}\n"
  }

  town = mesh.parse(map)
  facts = samples.map(sample => {
    reply: Reply = match sample.reply % 8 {
      0 => :on_new
      1 => :on_old("1.0", true)
      2 => :on_old("1.0", false)
      else => :silent
    }

    Facts { reply, order: sample.order }
  })

  listed = visits_in(town, facts)
  roofs = listed.map(visit => visit.radio)
  expect Set.of(roofs).size == roofs.size
  for radio in 0..town.size() {
    if verdict(town, facts, radio) is :missing { expect roofs.has(radio) }
  }

  var is_hidden =
    List.filled_by(town.size(), radio => facts[radio].reply is :silent and not roofs.has(radio))
  for at, visit in listed {
    uncovered = behind(town, visit.radio, is_hidden)
    expect visit.uncovers == uncovered.size
    for later in listed[at + 1..] {
      expect (visit.is_holding_up, uncovered.size, later.radio)
        > (later.is_holding_up, behind(town, later.radio, is_hidden).size, visit.radio)
    }

    for radio in uncovered { is_hidden[radio] = false }
  }
}

test "the roof with the most radios behind it is first, and each of those counts once" {
  town = mesh.parse("gateway a\nlink a b\nlink a c\nlink b d\nlink c e\nlink c f\nlink e f")
  expect visits_in(town, [upgraded, dark, dark, dark, dark, dark])
      .map(visit => (town.names[visit.radio], visit.uncovers))
    == [("c", 2), ("b", 1)]
}
