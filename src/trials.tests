import ./job
import ./mesh

//   a - b - c
//           |
//       e - d
const town = "gateway a\nlink a b\nlink b c\nlink c d\ngateway d\nlink d e"

fn names_in(list: Str) -> List<Text> { list.words().map(name => copy name) }

// What's wrong with a trial, or nothing.
fn faults_of(trial: Str, leave: Str) -> Text {
  radios = mesh.parse(town)
  is_left = job.left_behind(radios, leave.words().filter_map(name => radios.find(name)))
  check(radios, names_in(trial), is_left) catch e {
    return e.message.trim_prefix("the trial is refused; ")
  }

  ""
}

test faults_of {
  "d e", ""       => ""
  "e d e", ""     => ""
  "a b c d e", "" => ""
  "d", "e"        => ""
  "d e", "a b c"  => ""
  "d", ""         => "no route without the trial: e"
  "d e", "a"      => "no route without the trial: b c"
  "e b", ""       => "no route from a gateway over the trial alone: b e"
  "z d e y z", "" => "not on the map: y z"
  "d e", "d"      => "given up by --leave: d e"
}

test "every radio at fault is named, whatever the others' faults" {
  expect faults_of("z b d", "b")
    == "not on the map: z; given up by --leave: b; no route from a gateway over the trial alone: b; no route without the trial: c e"
}
