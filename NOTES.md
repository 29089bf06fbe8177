# Notes

## Rules that must always hold
1. A radio is never told to switch while it's the only known route to one still awaiting its order,
   in a trial or out of one.
2. Radios being switched together are judged together: none of them counts as a route, for the
   others or for the radios that remain.
3. A radio hidden behind a missing relay is reported as unknown, never as failed.
4. No radio is told to switch until it has shown that it holds an intact copy of the firmware.
5. A radio is listed as upgraded only if it has answered on the new version, and as missing or
   unknown only if it has been asked since the last wave.
6. A worker that's stopped or dies never forgets an order that it may have sent. As long as the disk
   keeps up, nor does it forget a confirmation or a fall-back from more than a second before.
7. No radio outside a trial is told to switch until the trial has passed, however runs are stopped
   and restarted.
8. When nothing goes wrong, leaving radios out of a survey changes no wave, and the time between
   two waves doesn't grow with the radios that the waves before those two cut off. Rule 1 outranks
   this, also beside a radio that's left behind.
9. A driver's 126 or 127, or its password prompt, never ends the run for a radio that `--leave`
   gives up, even one that has confirmed its order. It's logged, as a failed call.
10. A status that can't be read changes nothing in the state folder. It's logged, as no answer.
11. No report advises a `--leave` that the next run would refuse.

## Other rules
A *survey* is the questions that a run asks before each step, and a wave's *watch* is the wait for
its reboots. An order is *in doubt* if it may have been sent, but isn't known to have been obeyed.

### The map, the driver and the state folder
- A name has ASCII letters, digits and `. _ - :`, and begins with a letter or a digit. A map is
  refused if two names differ only in case.
- Every version but `--to` counts as old, and all old versions are taken to link.
- A status's checksum may be in upper or lower case.
- A driver that can't be started ends the run, whichever radio it was for.
- A state folder belongs to one `--to` version.
- Each round of calls is saved as it ends, even if a signal or a broken driver stops it. If that
  save fails, the run ends. One that fails during the round is logged and tried again.

### Orders and fall-backs
- A silent radio that hasn't confirmed an order still awaits it.
- After a wave's orders, and when a run resumes a wave's watch, no radio is asked for `--notice`, or
  for `--wait` if that's shorter. An answer on the old firmware later in that watch puts the radio's
  order in doubt.
- A radio that falls back gets a new copy and a new order, in up to `--tries` waves of each run. One
  such answer is enough for it to keep its route, even if it's then silent.

### Radios that hold things up
- Once some radios are cut off, one that holds things up stops only the radios on its route and
  those that couldn't come back without them. A silent one holds all of its neighbors and their
  routes.
- A relay can carry traffic without answering. A radio on the old firmware whose only routes are by
  way of silent relays that haven't confirmed an order "is behind a relay that doesn't answer". The
  waves and the advice treat it as silent too, even if that relay is left behind. But it still gets
  its copy, and isn't waited for.
- While a radio answers on the old firmware by no route that the map knows, even by way of such
  relays, nothing is switched.
- `--leave` lasts for one run. A radio that's left behind still relays orders while it answers, but
  only to radios that have no other route.

### Radios that are cut off
- A survey leaves out a radio that the state folder has as switched, once its wave's watch is over,
  and counts it as silent. But it asks a gateway, a radio whose neighbor answers in that survey, and
  one whose neighbor hasn't had its order and isn't left behind.
- Until a trial has passed for good, a neighbor outside it that's on the old firmware is no reason
  to ask a trial radio, unless that neighbor is left behind and answers.
- Before a report, each radio that the last survey left out gets one question, whatever `--tries`
  is. One that's heard on the old firmware then gets its copy and order in the next run.
- If those answers would make another radio missing, or clear the last radios that hold a trial
  back, the run doesn't report yet. Its surveys ask every radio until its next wave.

### The report
- A silent radio is missing if it's a gateway, or if a neighbor answers on the firmware that it
  should be running, even if its other relays are missing too. If its order is in doubt, that takes
  a neighbor on each firmware.
- Roofs that hold up the upgrade are listed first. After that, each roof is the one with the most
  unknown radios behind it that no earlier roof has, and ties go by name.
- A radio that needs a copy, and has tries left for it when a run ends, "awaits its copy", whatever
  its route. It's no roof to visit, and the rest of the report takes it to be ready.
- A radio that answers from behind a silent relay isn't counted among a roof's unknown radios. It's
  only a roof itself where a silent one would hold up the upgrade, as beside an upgraded neighbor,
  and then the advice names it. A silent radio beyond it can be missing, and is then a roof that
  holds nothing up.
- If the advice's `--leave` would get a trial refused, it adds each radio that would have no route
  without the trial. If that's no help, it says to choose another trial.

### Trials
- A trial is a set of names. It's checked on every run, even if it's recorded, except while the
  state folder has a radio as switched or in doubt, or once it has passed for good. A refusal names
  every radio at fault, and records nothing.
- If the folder has no radio as switched or in doubt, another set or image replaces the old one.
- A trial's radios switch the farthest first, by their shortest routes over each other on the map.
  One isn't switched while it has no route to come back by before the rest are switched.
- The soak starts once a survey has every trial radio on the new version, and the copies are done.
  It asks them every sixtieth of `--wait` or of `--soak`, whichever is shorter, and ends early with
  the first round in which one answers on the old firmware or misses `--tries` questions in a row.
- A trial fails for the run if its soak does, or if a survey between the soak and the first order
  outside it doesn't find all of it on the new version. The run then reports at once, and nothing
  more is copied or ordered.
- Until it has passed for good, it also fails if a radio that an earlier run switched answers on the
  old firmware, even one that's left behind, and whatever it answers later. The log says that it
  "fell back". Before the soak, a radio that this run switched just gets another order, and so does
  any radio if the last run was stopped during a wave's watch.
- A trial radio that's left behind, or has been taken off the map, still has to answer, though
  `--leave` releases its relays.
- A trial passes for good in the same save as the first order outside it, and not when a radio
  outside it is only found on the new version. From then on the report says `Trial passed`, whatever
  the trial's radios do.
- `--trial-only` still copies the firmware everywhere. Without a trial, `--soak` does nothing.
