// The trial radios that an earlier run switched, and that this run has heard on the old firmware.
// Any question can find one, and the journal keeps no trace of it once it answers on the new again.
import ./answers { Reply }
import ./journal { Journal }
import ./mesh { Mesh, Radio }
import ./trials

pub type FallBacks {
  watched: Set<Radio>,  // those that haven't fallen back yet
  pub readonly radios: List<Radio> = [],
}

// Takes the journal that a run starts with. That doesn't say which radios are in a wave whose watch
// was cut short, so then none of them counts.
pub fn FallBacks.new(mesh: Mesh, record: Journal) -> FallBacks {
  is_in_pending_trial = trials.pending_members(mesh, record)
  switched = mesh.select(radio => {
    is_in_pending_trial[radio]
      and record.is_settled
      and record.order_of(mesh.names[radio]) is :obeyed
  })

  FallBacks { watched: Set.of(switched) }
}

// Whether a reply is the first sign that this radio has fallen back.
pub fn FallBacks.is_news(self, radio: Radio, reply: Reply) -> Bool {
  reply is :on_old(_, _) and @watched.has(radio)
}

pub fn FallBacks.note(edit self, radio: Radio, reply: Reply) {
  if not @is_news(radio, reply) { return }
  _ = @watched.swap_remove(radio)
  @radios.push(radio)
}
