import ./mesh

const upgraded = Facts { reply: :on_new, order: :obeyed }
const dark = Facts { reply: :silent, order: :obeyed }
const ready = Facts { reply: :on_old("1.0", true) }

// The facts are those of the radios a, b, c and so on.
fn report_of(map: Str, facts: [Facts], trial: [Text]? = none) -> Text {
  report(mesh.parse(map), facts, trial).trim()
}

test "a roof that uncovers the same radios as an earlier one can wait" {
  map = "gateway a\nlink a b\nlink a c\nlink a d\nlink b e\nlink c e\nlink e f\nlink d g"
  expect report_of(map, [upgraded, dark, dark, dark, dark, dark, dark]) == """
    Upgraded: 1
      a
    Still on the old firmware: 0
    Missing: 3
      b: took its order, and doesn't answer
      c: took its order, and doesn't answer
      d: took its order, and doesn't answer
    Unknown: 3
      e: took its order, and may only be out of reach
      f: took its order, and may only be out of reach
      g: took its order, and may only be out of reach
    Roofs to visit first:
      1. b: could bring back 2 unknown radios
      2. d: could bring back 1 unknown radio
      3. c
    """
}

test "a radio that holds up the upgrade comes before any other" {
  map = "gateway a\nlink a b\nlink a c\ngateway d\nlink d e"
  expect report_of(map, [ready, Facts { ..ready, has_refused: true }, dark, dark, dark]) == """
    Upgraded: 0
    Still on the old firmware: 2
      a: runs 1.0, and is kept as a route to b
      b: runs 1.0, and didn't switch when told to
    Missing: 1
      d: took its order, and doesn't answer
    Unknown: 2
      c: took its order, and may only be out of reach
      e: took its order, and may only be out of reach
    Roofs to visit first:
      1. b: holds up the upgrade
      2. d: could bring back 1 unknown radio
    Run again when those are mended, or go on without them by adding --leave b
    """
}

test "a radio that answers by no known route is pointed out" {
  expect report_of("gateway a\nlink a b\nlink b c", [ready, dark, ready])
    .contains("c: runs 1.0, and answers by no known route")
}

test "a radio that answers from behind a silent relay that may be on the old firmware says so" {
  relay = Facts { reply: :silent, order: each(:unsent, :in_doubt), is_left: each(false, true) }
  behind = each(ready, Facts { reply: :on_old("1.0", false) }, Facts { ..ready, has_refused: true })
  text = report_of("gateway a\nlink a b\nlink b c\nlink c d", [ready, relay, behind, behind])
  expect text.count(": runs 1.0, and is behind a relay that doesn't answer\n") == 2
  expect text.contains("  1. b") and not text.contains("  2. ")
}

test "a radio that's missing beyond a mute relay is a roof to visit, but only the relay holds up" {
  silent = Facts { reply: :silent }
  expect report_of("gateway a\nlink a b\nlink b c\nlink c d", [ready, silent, ready, silent])
    .ends_with("""
      Roofs to visit first:
        1. b: holds up the upgrade
        2. d
      Run again when those are mended, or go on without them by adding --leave b
      """)
}

test "a gateway that's left behind is visited for the radios that it cuts off" {
  expect report_of("gateway a\nlink a b", [Facts { ..ready, is_left: true }, dark])
    .ends_with("1. a: could bring back 1 unknown radio")
}

test "a radio without the firmware holds up the upgrade even if no other is ready" {
  facts = [Facts { reply: :on_old("1.0", false) }, Facts { reply: :silent }]
  expect report_of("gateway a\nlink a b", facts)
    .contains("1. a: holds up the upgrade\n  2. b: holds up the upgrade\n")
}

test "in a trial, the advice ends with the radios that would depend on it, unless they're left" {
  // Without e, f has no route at all, and b and c only have one over the trial.
  map = "gateway a\nlink a e\nlink e c\nlink c b\nlink b d\ngateway d\nlink e f"
  (is_left, flags) = each((false, "--leave e --leave b --leave c"), (true, "--leave e --leave b"))
  silent = Facts { reply: :silent }
  expect report_of(map, [ready, ready, Facts { ..ready, is_left }, ready, silent, silent], ["d"])
    .ends_with("by adding {flags}")
}

test "no --leave is advised while one that's already given would get the trial refused" {
  facts = [ready, Facts { reply: :silent }, Facts { ..ready, is_left: true }]
  expect report_of("gateway a\nlink a b\ngateway c", facts, ["c"])
    .ends_with("\nRun again when those are mended, or choose another trial")
}

// What the report says of b, which is beside a gateway on the old firmware.
fn note_on(facts: Facts) -> Text {
  line = report_of("gateway a\nlink a b", [ready, facts])
      .lines()
      .first_where(line => line.starts_with("  b: "))
    else ""
  line.trim_prefix("  b: ")
}

test note_on {
  ready                                      => "runs 1.0, and is ready to switch"
  Facts { reply: :on_old("0.9", false) }     => "runs 0.9, and has no intact copy of the firmware"
  Facts { ..ready, is_left: true }           => "runs 1.0, and was left behind"
  Facts { reply: :silent }                   => "hasn't had its order, and doesn't answer"
  Facts { reply: :silent, is_left: true }    => "was left behind, and doesn't answer"
  Facts { reply: :silent, order: :in_doubt } => "may have had its order, and may only be out of reach"
}
