import ./fake_mesh { job_for }
import ./job
import ./journal { Order }
import ./mesh

//   a - b - c
//           |
//       e - d
const town = "gateway a\nlink a b\nlink b c\nlink c d\ngateway d\nlink d e"

fn names_in(list: Str) -> List<Text> { list.words().map(name => copy name) }

// What's wrong with a trial, or nothing.
fn faults_of(trial: Str, leave: Str) -> Text {
  radios = mesh.parse(town)
  is_given_up = job.given_up_by(radios, leave.words().filter_map(name => radios.find(name)))
  check(radios, names_in(trial), is_given_up) catch e {
    return e.message.trim_prefix("the trial is refused; ")
  }

  ""
}

test faults_of {
  "d e", ""       => ""
  "e d e", ""     => ""
  "a b c d e", "" => ""
  "d", "e"        => ""
  "d e", "a b c"  => ""
  "d", ""         => "no route without the trial: e"
  "d e", "a"      => "no route without the trial: b c"
  "e b", ""       => "no route from a gateway over the trial alone: b e"
  "z d e y z", "" => "not on the map: y z"
  "d e", "d"      => "given up by --leave: d e"
}

test "every radio at fault is named, whatever the others' faults" {
  expect faults_of("z b d", "b")
    == "not on the map: z; given up by --leave: b; no route from a gateway over the trial alone: b; no route without the trial: c e"
}

const recorded = Trial { radios: ["d", "e"], sha256: "feed" }
const passed = Trial { ..recorded, has_passed: true }

// The trial for a run that names these radios, when the folder has this trial and this order for e.
fn chosen(named: Str, trial: Trial?, order: Order, leave: [Str] = []) -> Trial? {
  job = Job { ..job_for(town, leave), trial: names_in(named) }
  choose(job, Journal { version: "2.0", orders: Map.of_pairs([("e", order)]), trial })
}

test "a run keeps to the recorded trial, with or without its names, and needs none" {
  (trial, order) = (each(recorded, passed), each(Order.all))
  expect chosen(each("", "d e", "e d e"), trial, order) == trial
  expect chosen("", none, order) is none
}

test "until a radio may have switched, a new trial or image replaces the old, and its pass" {
  expect chosen("e d", none, :unsent) == recorded
  expect chosen("e d", Trial { ..passed, radios: ["a"] }, :unsent) == recorded
  expect chosen(each("", "e d"), Trial { ..passed, sha256: "dead" }, :unsent) == recorded
}

test "once a radio may have switched, a trial can't be added, changed or given another image" {
  (named, trial, problem) = each(
    ("d e", none, "the state folder has no trial"),
    ("c d e", some(recorded), "the state folder's trial is d e"),
    ("d", some(passed), "the state folder's trial is d e"),
    ("", some(Trial { ..passed, sha256: "dead" }), "the state folder's trial is of another image"),
  )

  expect chosen(named, trial, each(Order.in_doubt, :obeyed)) fails TrialError {
    message: "{problem}, and radios may have switched already",
  }
}

test "a trial is checked, even if it's recorded, until a radio may have switched" {
  expect chosen("d", none, :unsent) fails TrialError { .. }
  expect chosen("", recorded, :unsent, leave: ["e"]) fails TrialError { .. }
  expect chosen("", recorded, each(Order.in_doubt, :obeyed), leave: ["e"]) == recorded
  expect chosen("", passed, :unsent, leave: ["e"]) == passed
}
