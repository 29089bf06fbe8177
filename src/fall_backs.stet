// Notices when a trial radio that an earlier run switched is back on the old firmware. Any question
// can find that out, and the journal keeps no trace of it once the radio answers on the new again.
import system
import ./journal { Journal }
import ./mesh { Mesh, Radio }
import ./trials

type Lookout { switched: Set<Radio> = Set(), fallen: Set<Radio> = Set() }

fn Lookout.reset(edit self, switched: [Radio]) { self = Lookout { switched: Set.of(switched) } }

// Returns whether it's news.
fn Lookout.add(edit self, radio: Radio) -> Bool { @switched.has(radio) and @fallen.add(radio) }

fn Lookout.list(self) -> List<Radio> { @fallen.keys() }

shared port FallBacks = Lookout { reset, add, list }

default FallBacks = Lookout {}

// Starts a run, given the journal that it found. That doesn't say which radios are in a wave whose
// watch was cut short, so then none of them counts.
pub fn begin(mesh: Mesh, record: Journal) {
  is_on_trial = trials.on_trial(mesh, record)
  FallBacks.reset(mesh.select(radio => {
    is_on_trial[radio] and record.is_settled and record.order_of(mesh.names[radio]) is :obeyed
  }))
}

// It's logged at once, since the run may be stopped before its report.
pub fn note_old_answer(mesh: Mesh, radio: Radio) {
  if FallBacks.add(radio) {
    Log.line("{system.unquoted_line(mesh.names[radio])} fell back to the old firmware")
  }
}

pub fn so_far() -> List<Radio> { FallBacks.list() }
