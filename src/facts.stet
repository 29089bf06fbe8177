// What's known of each radio after a survey, and what follows from it.
import ./answers { Reply }
import ./journal { Order }
import ./mesh { Mesh, Radio }
import ./routes { has_route }
import ./waves { Standing }

pub data Facts {
  reply: Reply,
  order: Order = :unsent,
  is_left: Bool = false,          // It's given up, and hasn't confirmed an order.
  has_refused: Bool = false,      // It has had all the orders that it's going to get.
  has_copies_left: Bool = false,  // The run hasn't used up its tries at a copy.
  was_asked: Bool = true,         // If not, it counts as silent.
}

// A relay can carry traffic without answering, but can't be counted on to. So a radio that only
// answers from behind one stands as a silent radio does.
pub fn Facts.standing(self, is_behind: Bool) -> Standing {
  // Silence alone never ends a radio's claim to a route.
  claim if @reply is not :on_new and @order is not :obeyed and not @is_left { result.is_awaiting }
  claim if @reply is :on_old(_, _) and not @is_left { result.is_awaiting }
  claim if result.is_relay { @reply is :on_old(_, _) and not is_behind }
  claim (result is :ready)
    == (@reply is :on_old(_, true) and not is_behind and not @is_left and not @has_refused)

  match @reply {
    :on_new => :upgraded
    :on_old(_, _) if is_behind => if @is_left { :excused } else { :silent }
    :on_old(_, _) if @is_left => :left
    :on_old(_, has_firmware) => if has_firmware and not @has_refused { :ready } else { :stuck }
    :silent => if @is_left or @order is :obeyed { :excused } else { :silent }
  }
}

// Whether a radio needs a copy of the firmware, and would get one if the run went on.
pub fn Facts.awaits_copy(self) -> Bool {
  @reply is :on_old(_, false) and not @is_left and not @has_refused and @has_copies_left
}

// Whether each radio answers from behind a silent relay.
pub fn behind_silent_relays(mesh: Mesh, facts: [Facts]) -> List<Bool> {
  require facts.size == mesh.size()
  claim result.size == facts.size and every radio, is_behind in result {
    is_behind == is_behind_silence(
      mesh,
      facts.map(each => each.reply),
      facts.map(each => each.order),
      radio,
    )
  }

  is_on_old = facts.map(seen => seen.reply is :on_old(_, _))
  may_be_on_old = facts.map(seen => {
    seen.reply is :on_old(_, _) or (seen.reply is :silent and seen.order is not :obeyed)
  })

  known = routes.shortest(mesh, is_on_old)
  possible = routes.shortest(mesh, may_be_on_old)
  List.filled_by(mesh.size(), radio => {
    is_on_old[radio] and known[radio] is none and possible[radio] is not none
  })
}

// Whether a radio answers on the old firmware, and the map only gives it a route by way of silent
// relays that haven't confirmed an order.
pub spec fn is_behind_silence(mesh: Mesh, replies: [Reply], orders: [Order], radio: Int) -> Bool {
  replies.get(radio) is some(:on_old(_, _))
    and not has_route(mesh, old_relays(replies), radio)
    and has_route(mesh, possible_relays(replies, orders), radio)
}

spec fn old_relays(replies: [Reply]) -> [Bool] { replies.map(reply => reply is :on_old(_, _)) }

spec fn possible_relays(replies: [Reply], orders: [Order]) -> [Bool] {
  range_list(0, replies.size).map(radio => match replies[radio] {
    :on_old(_, _) => true
    :on_new => false
    :silent => orders.get(radio) != :obeyed
  })
}

pub table Verdict | heading: Str {
  upgraded        | "Upgraded"
  not_switched    | "Still on the old firmware"
  missing         | "Missing"
  unknown         | "Unknown"
}

// A silent radio is missing only if it would have been heard on whichever firmware it's running.
pub fn verdict(mesh: Mesh, facts: [Facts], radio: Radio) -> Verdict {
  require facts.size == mesh.size(), radio < mesh.size()
  claim (result is :upgraded) == (facts[radio].reply is :on_new)
  claim (result is :not_switched) == (facts[radio].reply is :on_old(_, _))

  // A radio that's hidden behind silent ones is never blamed.
  claim if facts[radio].reply is :silent
      and not mesh.is_gateway[radio]
      and every relay in mesh.neighbors[radio] { facts[relay].reply is :silent } {
    result is :unknown
  }

  // Nor is one that may have switched, while none of its neighbors has.
  claim if result is :missing and facts[radio].order is not :unsent and not mesh.is_gateway[radio] {
    any relay in mesh.neighbors[radio] { facts[relay].reply is :on_new }
  }

  // Nor is one that may not have, while none of its neighbors is on the old firmware.
  claim if result is :missing and facts[radio].order is not :obeyed and not mesh.is_gateway[radio] {
    any relay in mesh.neighbors[radio] { facts[relay].reply is :on_old(_, _) }
  }

  // A radio that took its order and stays silent beside an upgraded neighbor isn't let off.
  claim if facts[radio].reply is :silent
      and facts[radio].order is :obeyed
      and any relay in mesh.neighbors[radio] { facts[relay].reply is :on_new } {
    result is :missing
  }

  match facts[radio].reply {
    :on_new => :upgraded
    :on_old(_, _) => :not_switched
    :silent => {
      has_old_link = mesh.neighbors[radio].any(relay => facts[relay].reply is :on_old(_, _))
      has_new_link = mesh.neighbors[radio].any(relay => facts[relay].reply is :on_new)
      would_be_heard = match facts[radio].order {
        :unsent => has_old_link
        :in_doubt => has_old_link and has_new_link
        :obeyed => has_new_link
      }

      if mesh.is_gateway[radio] or would_be_heard { :missing } else { :unknown }
    }
  }
}

// Whether every radio is upgraded or left behind.
pub fn is_complete(facts: [Facts]) -> Bool {
  facts.all(radio => radio.reply is :on_new or radio.is_left)
}
