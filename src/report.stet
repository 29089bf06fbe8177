// The report that ends an upgrade.
import ./facts { Facts, Verdict, behind_silent_relays, verdict }
import ./mesh { Mesh, Radio }
import ./roofs { Visit }
import ./trials
import ./waves { Standing }

// A radio's line in the report, and the list that it goes in.
data Entry { name: Text, verdict: Verdict, note: Text }

pub fn report(mesh: Mesh, facts: [Facts], trial_to_check: [Text]?) -> Text {
  // It begins with the four lists, and each radio is in just the one for its verdict.
  claim any entries: List<Entry> {
    are_for_each_radio(mesh, facts, entries) and four_lists(entries).is_prefix_of(result.bytes)
  }

  is_behind = behind_silent_relays(mesh, facts)
  entries = entries_for(mesh, facts, is_behind)
  var text = ""
  for kind in Verdict.all { text += list_of(entries, kind) }
  visits = roofs.visits(mesh, facts, is_behind)
  text + roof_list(mesh, visits) + advice(mesh, facts, visits, trial_to_check)
}

// The line that ends the report if there's a trial.
pub fn trial_line(holdouts: [Text]) -> Text {
  if holdouts.is_empty() { "Trial passed\n" } else { "Trial not passed: {holdouts.join(" ")}\n" }
}

spec fn are_for_each_radio(mesh: Mesh, facts: [Facts], entries: [Entry]) -> Bool {
  entries.size == mesh.size() and facts.size == mesh.size() and every radio, entry in entries {
    entry.name == mesh.names[radio] and entry.verdict == verdict(mesh, facts, radio)
  }
}

spec fn four_lists(entries: [Entry]) -> [u8] {
  printed_list("Upgraded", entries.filter(entry => entry.verdict == :upgraded))
    + printed_list(
      "Still on the old firmware",
      entries.filter(entry => entry.verdict == :not_switched),
    )
    + printed_list("Missing", entries.filter(entry => entry.verdict == :missing))
    + printed_list("Unknown", entries.filter(entry => entry.verdict == :unknown))
}

spec fn printed_list(heading: Str, entries: [Entry]) -> [u8] {
  "{heading}: {entries.size}\n".bytes
    + entries.flat_map(entry => "  {entry.name}{entry.note}\n".bytes)
}

fn entries_for(mesh: Mesh, facts: [Facts], is_behind: [Bool]) -> List<Entry> {
  require facts.size == mesh.size()
  claim are_for_each_radio(mesh, facts, result)

  // A radio that only lacks a copy will get one in the next run, so no route is kept for its sake.
  standings = List.filled_by(mesh.size(), radio => {
    standing = facts[radio].standing(is_behind[radio])
    if standing is :stuck and facts[radio].awaits_copy() { Standing.ready } else { standing }
  })

  tree = waves.old_routes(mesh, standings)
  held_for = waves.holds(mesh, standings, tree)
  List.filled_by(mesh.size(), radio => {
    kind = verdict(mesh, facts, radio)
    note = match facts[radio].reply {
      :on_new => ""
      :silent => ": {why_silent(facts[radio], kind)}"
      :on_old(version, _) => {
        waiting = held_for[radio].map(other => mesh.names[other])
        reason = why_old(facts[radio], is_behind[radio], tree[radio] is not none, waiting)
        ": runs {version}, {reason}"
      }
    }

    Entry { name: mesh.names[radio], verdict: kind, note }
  })
}

fn list_of(entries: [Entry], kind: Verdict) -> Text {
  claim result.bytes == printed_list(kind.heading, entries.filter(entry => entry.verdict == kind))

  listed = entries.filter(entry => entry.verdict == kind)
  var text = "{kind.heading}: {listed.size}\n"
  for entry in listed { text += "  {entry.name}{entry.note}\n" }
  text
}

fn why_old(facts: Facts, is_behind: Bool, has_route: Bool, held_for: Text?) -> Text {
  if facts.is_left { return "and was left behind" }
  if facts.awaits_copy() { return "and awaits its copy" }
  if is_behind { return "and is behind a relay that doesn't answer" }
  if not has_route {
    return "and answers by no known route, so mend the map or leave it behind"
  }

  if facts.has_refused { return "and didn't switch when told to" }
  if facts.reply is :on_old(_, false) { return "and has no intact copy of the firmware" }
  if held_for is some(name) { "and is kept as a route to {name}" } else { "and is ready to switch" }
}

fn why_silent(facts: Facts, kind: Verdict) -> Text {
  history = match facts.order {
    :unsent => if facts.is_left { "was left behind" } else { "hasn't had its order" }
    :in_doubt => "may have had its order"
    :obeyed => "took its order"
  }

  "{history}, and {if kind is :missing { "doesn't answer" } else { "may only be out of reach" }}"
}

fn roof_list(mesh: Mesh, visits: [Visit]) -> Text {
  if visits.is_empty() { return "" }
  var text = "Roofs to visit first:\n"
  for index, visit in visits {
    var reasons = List<Text>()
    if visit.is_holding_up { reasons.push("holds up the upgrade") }
    if visit.uncovers > 0 {
      reasons.push("could bring back {visit.uncovers.with_noun("unknown radio", "unknown radios")}")
    }

    colon = if reasons.is_empty() { "" } else { ": " }
    text += "  {index + 1}. {mesh.names[visit.radio]}{colon}{reasons.join(", and ")}\n"
  }

  text
}

// The line that says how to go on, if any radio holds things up.
fn advice(mesh: Mesh, facts: [Facts], visits: [Visit], trial_to_check: [Text]?) -> Text {
  holders = visits.filter(visit => visit.is_holding_up).map(visit => visit.radio)
  if holders.is_empty() { return "" }
  var more = List<Radio>()
  if trial_to_check is some(trial) {
    named = mesh.select(radio => facts[radio].is_left) + holders
    more = trials.also_to_leave(mesh, trial, named)
      else return "Run again when those are mended, or choose another trial\n"
  }

  flags = (holders + more).map(radio => "--leave {mesh.names[radio]}")
  "Run again when those are mended, or go on without them by adding {flags.join(" ")}\n"
}
