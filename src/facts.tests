import ./mesh

const on_old = Reply.on_old("1.0", true)

fn standing_of(facts: Facts) -> Standing { facts.standing(is_behind: false) }

test standing_of {
  Facts { reply: on_old }                                   => :ready
  Facts { reply: on_old, has_refused: true }                => :stuck
  Facts { reply: :on_old("1.0", false) }                    => :stuck
  Facts { reply: on_old, is_left: true }                    => :left
  Facts { reply: :silent }                                  => :silent
  Facts { reply: :silent, order: :in_doubt }                => :silent
  Facts { reply: :silent, order: :in_doubt, is_left: true } => :excused
  Facts { reply: :silent, order: :obeyed }                  => :excused
  Facts { reply: :on_new, is_left: true }                   => :upgraded
}

test "a radio behind a silent relay stands as it would if it were silent itself" {
  facts = Facts {
    reply: :on_old("1.0", each(false, true)),
    is_left: each(false, true),
    has_refused: each(false, true),
  }

  expect facts.standing(is_behind: true) == standing_of(Facts { ..facts, reply: :silent })
}

// The verdict on a silent radio between two gateways.
fn between(first: Reply, order: Order, second: Reply) -> Verdict {
  town = mesh.parse("gateway a\nlink a b\nlink b c\ngateway c")
  verdict(
    town,
    [Facts { reply: first }, Facts { reply: :silent, order }, Facts { reply: second }],
    1,
  )
}

test between {
  on_old, :unsent, :silent    => :missing
  :on_new, :unsent, :on_new   => :unknown
  :silent, :unsent, :silent   => :unknown
  on_old, :obeyed, on_old     => :unknown
  on_old, :obeyed, :on_new    => :missing
  on_old, :in_doubt, on_old   => :unknown
  :on_new, :in_doubt, :on_new => :unknown
  on_old, :in_doubt, :on_new  => :missing
}

test "a silent gateway is missing, since nothing can hide it" {
  facts = Facts { reply: :silent, order: each(Order.all) }
  expect verdict(mesh.parse("gateway a"), [facts], 0) is :missing
}
