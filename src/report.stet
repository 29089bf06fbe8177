// The report that ends an upgrade.
import ./facts { Facts, Verdict, verdict }
import ./mesh { Mesh, Radio }
import ./roofs { Visit }
import ./waves

pub fn report(mesh: Mesh, facts: [Facts]) -> Text {
  standings = facts.map(radio => radio.standing())
  tree = waves.old_routes(mesh, standings)
  held_for = waves.holds(mesh, standings, tree)

  var text = ""
  for kind in Verdict.all {
    radios = mesh.select(radio => verdict(mesh, facts, radio) == kind)
    text += "{kind.heading}: {radios.size}\n"
    for radio in radios {
      note = match facts[radio].reply {
        :on_new => ""
        :silent => ": {why_silent(facts[radio], kind)}"
        :on_old(version, _) => {
          waiting = held_for[radio].map(other => mesh.names[other])
          ": runs {version}, {why_old(facts[radio], tree[radio] is not none, waiting)}"
        }
      }

      text += "  {mesh.names[radio]}{note}\n"
    }
  }

  text + advice(mesh, roofs.visits(mesh, facts))
}

fn why_old(facts: Facts, has_route: Bool, held_for: Text?) -> Text {
  if facts.is_left { return "and was left behind" }
  if not has_route {
    return "and answers by no known route, so mend the map or leave it behind"
  }

  if facts.has_refused { return "and didn't switch when told to" }
  if facts.reply is :on_old(_, false) { return "and has no intact copy of the firmware" }
  if held_for is some(name) { "and is kept as a route to {name}" } else { "and is ready to switch" }
}

fn why_silent(facts: Facts, kind: Verdict) -> Text {
  history = match facts.order {
    :unsent => if facts.is_left { "was left behind" } else { "hasn't had its order" }
    :in_doubt => "may have had its order"
    :obeyed => "took its order"
  }

  "{history}, and {if kind is :missing { "doesn't answer" } else { "may only be out of reach" }}"
}

fn advice(mesh: Mesh, visits: [Visit]) -> Text {
  if visits.is_empty() { return "" }
  var text = "Roofs to visit first:\n"
  for index, visit in visits {
    var reasons = List<Text>()
    if visit.is_holding_up { reasons.push("holds up the upgrade") }
    if visit.uncovers > 0 {
      reasons.push("could bring back {visit.uncovers.with_noun("unknown radio", "unknown radios")}")
    }

    colon = if reasons.is_empty() { "" } else { ": " }
    text += "  {index + 1}. {mesh.names[visit.radio]}{colon}{reasons.join(", and ")}\n"
  }

  flags =
    visits.filter(visit => visit.is_holding_up).map(visit => "--leave {mesh.names[visit.radio]}")
  if flags.is_empty() { return text }
  text + "Run again when those are mended, or go on without them by adding {flags.join(" ")}\n"
}
