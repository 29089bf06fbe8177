// A trial is a few radios that have to run the new firmware for a while before any other gets it.
import ./mesh { Mesh }
import ./routes

pub data TrialError { message: Text }

// Whether each radio on the map is one of these.
pub fn members(mesh: Mesh, names: [Text]) -> List<Bool> {
  claim result == mesh.names.map(name => names.has(name))

  named = Set.of(names)
  mesh.names.map(name => named.has(name))
}

// Refuses a trial that couldn't be heard to return, or that the other radios can't do without.
pub fn check(mesh: Mesh, names: [Text], is_left: [Bool]) {
  require is_left.size == mesh.size()

  is_in_trial = members(mesh, names)
  is_other = List.filled_by(mesh.size(), radio => not is_in_trial[radio] and not is_left[radio])
  inside = routes.shortest(mesh, is_in_trial)
  outside = routes.shortest(mesh, is_other)
  mapped = Set.of(mesh.names)
  faults = [
    ("not on the map", Set.of(names).keys().filter(name => not mapped.has(name)).sorted()),
    ("given up by --leave", mesh.names_where(radio => is_in_trial[radio] and is_left[radio])),
    (
      "no route from a gateway over the trial alone",
      mesh.names_where(radio => is_in_trial[radio] and inside[radio] is none),
    ),
    (
      "no route without the trial",
      mesh.names_where(radio => is_other[radio] and outside[radio] is none),
    ),
  ]

  found = faults.filter(((_, radios)) => not radios.is_empty())
  if found.is_empty() { return }
  reasons = found.map(((fault, radios)) => "{fault}: {radios.join(" ")}")
  fail TrialError { message: "the trial is refused; {reasons.join("; ")}" }
}
