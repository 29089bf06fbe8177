# Notes

## Open questions
- **Is a silent radio "still awaiting its order"?** We say yes, unless it accepted one. So a radio
  that is down, or whose order was never acknowledged, keeps its relays on the old firmware until it
  answers or the operator gives it up with `--leave`. The price is that radios which have already
  switched may stay cut off until someone decides.
- **How does the worker talk to a radio?** SPEC.md names no protocol, so the operator supplies a
  driver program. We take it that gateways can be reached on either firmware, as over a wire.
- **Is a radio "hidden" if only its old relay is missing?** We say no, if it took its order and an
  upgraded neighbor can't hear it: its upgrade has failed, so it's listed as missing. But it may have
  fallen back, and be fine behind that relay. The alternative is to list it as unknown, along with
  any that has really died there.
- **Should a link have to be shown to work?** We trust the map. If it has a link that's dead, a
  radio can lose its only real route, and is then reported as missing. To check, the driver would
  have to list each radio's live neighbors.
- **Should one radio be able to end the run?** A driver's exit code of 126 or 127 does, even for a
  radio that's left behind, and the message doesn't name the radio. ssh passes those on if a radio
  lacks a command. The alternative is to count them as silence, which would blame the radios for a
  broken driver.
- **Should each answer be saved as it comes?** Confirmations are saved once the whole wave has been
  sent, and other answers after each round of questions. So a kill or a power cut while a wave is
  sent leaves all of it in doubt, and the upgrade waits for `--leave`. One during a round can lose a
  fall-back, and with it that radio's route. The alternative is a write to the disk for each answer.
- **May a driver leave processes running?** We let it, for the sake of ssh's shared connections. But
  if one keeps the driver's output open, the radio counts as silent. And if the worker is killed, an
  order that's on its way can still arrive later. The alternative is to kill them all with the call.
- **Should a radio be given up along with a silent one that's left behind?** If its other routes
  have switched, we go on without it, as `--leave` says, but it isn't listed as left behind, and the
  exit code is 1. The alternative is to stop until the operator names it too.

## Rules that must always hold
1. A radio is never told to switch while it's the only known route to one still awaiting its order.
2. Radios being switched together are judged together: none of them counts as a route, for the
   others or for the radios that remain.
3. A radio hidden behind a missing relay is reported as unknown, never as failed.
4. No radio is told to switch until it has shown that it holds an intact copy of the firmware.
5. A radio is listed as upgraded only if it has answered on the new version.
6. A worker that is stopped and started again never forgets an order that it may have sent.

## Other rules
- A mesh that's whole isn't split: while no radio is cut off by its own switch, no order goes out
  unless every radio that awaits one is ready.
- Once some are cut off, a radio that holds things up stops only the radios on its route and those
  that couldn't come back without them. A silent one holds all of its neighbors and their routes.
- While a radio answers on the old firmware by no route that the map knows, nothing is switched.
- A silent radio is missing if it's a gateway, or if a neighbor answers on the firmware that it
  should be running. If its order is in doubt, that takes a neighbor on each firmware.
- Every version but `--to` counts as old, and all old versions are taken to link. Every radio gets
  the same image.
- A radio that comes back on the old firmware gets a new copy and a new order, in up to `--tries`
  waves of each run. One such answer is enough for it to keep its route, even if it's then silent.
  After a wave's orders, and when a run resumes a wave's watch, no radio is asked for `--notice`,
  or for `--wait` if that's shorter. Such an answer later in that watch puts its order in doubt.
- Answers are saved after each round of questions, even one that's stopped by a signal or a broken
  driver. A kill or a power cut loses those of the round that's under way.
- `--leave` lasts for one run, and doesn't excuse a radio that has confirmed its order.
- A radio that's left behind still relays orders while it answers, but only to radios that have no
  other route. While it's silent, no route over it is kept.
- Roofs that hold up the upgrade are listed first. After that, each roof is the one with the most
  unknown radios behind it that no earlier roof has, and ties go by name.
- A map is refused if a radio has no route to a gateway, or if two names differ only in case. A name
  has ASCII letters, digits and `. _ - :`, and begins with a letter or a digit.
- A state folder belongs to one `--to` version, and to one running worker.
- A driver that can't be started, or exits with 126 or 127, ends the run and isn't blamed on a radio.
  A status that can't be read is logged, and counts as no answer.
