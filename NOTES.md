# Notes

## Rules that must always hold
1. A radio is never told to switch while it's the only known route to one still awaiting its order.
2. Radios being switched together are judged together: none of them counts as a route, for the
   others or for the radios that remain.
3. A radio hidden behind a missing relay is reported as unknown, never as failed.
4. No radio is told to switch until it has shown that it holds an intact copy of the firmware.
5. A radio is listed as upgraded only if it has answered on the new version.
6. A worker that is stopped and started again never forgets an order that it may have sent.
7. A worker that dies forgets no confirmation or fall-back that it heard more than a second before,
   as long as the disk keeps up.
8. A driver's 126 or 127, or its password prompt, never ends the run for a radio that's left behind.
9. No radio outside a trial is told to switch until the trial has passed, however runs are stopped
   and restarted.
10. A trial never takes the last known route from a radio that awaits its order.
11. When nothing goes wrong, leaving radios out of a survey changes no wave, and the time between
    two waves doesn't grow with the radios that the waves before those two cut off. Rule 1 outranks
    this, also beside a radio that's left behind.
12. No report calls a radio missing or unknown without having asked it since the last wave.
13. A status that can't be read changes nothing in the state folder.
14. No report advises a `--leave` that the next run would refuse.

## Other rules
- A silent radio that hasn't confirmed an order still awaits it. So it keeps its relays on the old
  firmware until it answers or is left behind.
- The operator supplies the driver, and gateways can be reached on either firmware.
- The map is trusted. No link has to be shown to work.
- A mesh that's whole isn't split: while no radio is cut off by its own switch, no order goes out
  unless every radio that awaits one is ready.
- Once some are cut off, a radio that holds things up stops only the radios on its route and those
  that couldn't come back without them. A silent one holds all of its neighbors and their routes.
- While a radio answers on the old firmware by no route that the map knows, even by way of silent
  relays that haven't confirmed an order, nothing is switched.
- A radio that answers from behind such a relay still gets its copy, isn't waited for, and isn't
  counted among a roof's unknown radios. It's only a roof itself where a silent one would hold up
  the upgrade, as beside an upgraded neighbor, and then the advice names it. A silent radio beyond
  it can be missing, and is then a roof that holds nothing up.
- A silent radio is missing if it's a gateway, or if a neighbor answers on the firmware that it
  should be running. If its order is in doubt, that takes a neighbor on each firmware.
- A radio that took its order, and is silent beside an upgraded neighbor, is missing, even if its
  old relay is missing too.
- Every version but `--to` counts as old, and all old versions are taken to link. Every radio gets
  the same image.
- A radio that comes back on the old firmware gets a new copy and a new order, in up to `--tries`
  waves of each run. One such answer is enough for it to keep its route, even if it's then silent.
  After a wave's orders, and when a run resumes a wave's watch, no radio is asked for `--notice`,
  or for `--wait` if that's shorter. Such an answer later in that watch puts its order in doubt.
- A confirmation, or an answer that changes the journal, is saved within a second, however long
  other calls take. Each round is also saved as it ends, even if a signal or a broken driver stops
  it.
- A save that fails during a round is logged and tried again, and the calls go on. One that fails at
  the round's end ends the run.
- `--leave` lasts for one run, and doesn't excuse a radio that has confirmed its order.
- A radio that's left behind still relays orders while it answers, but only to radios that have no
  other route. While it's silent, no route over it is kept.
- A radio whose last route is a silent one that's left behind isn't itself listed as left. The
  upgrade goes on without it, even if it answers, and the exit code is 1.
- Roofs that hold up the upgrade are listed first. After that, each roof is the one with the most
  unknown radios behind it that no earlier roof has, and ties go by name.
- A radio that needs a copy, and has tries left for it when a run ends, "awaits its copy", whatever
  its route. It's no roof to visit, and the rest of the report takes it to be ready.
- A map is refused if a radio has no route to a gateway, or if two names differ only in case. A name
  has ASCII letters, digits and `. _ - :`, and begins with a letter or a digit.
- A state folder belongs to one `--to` version, and to one running worker.
- A driver that can't be started ends the run, whichever radio it was for.
- For a radio that `--leave` names or gives up, 126 or 127 is a failed call like any other, and is
  logged with its name. That goes for one that has confirmed its order too. For any other radio it
  ends the run, with exit code 2, no report, and a message that has the radio, the call and the
  code. A call that needs the terminal is treated in the same way.
- A driver may leave processes running. If one keeps a status call's output open, that's no answer.

### Radios that are cut off
- A survey leaves out a radio that the state folder has as switched, once its wave's watch is over,
  unless it's a gateway, a neighbor answers in that survey, or a neighbor that isn't left behind
  hasn't had its order.
- Until a trial has passed for good, a neighbor outside it that's on the old firmware is no reason
  to ask a trial radio, since that route stays. One that's left behind, and answers, is a reason.
- Before a report, each radio that the last survey left out gets one question, whatever `--tries`
  is. One that's heard on the old firmware then gets its copy and order in the next run.
- If those answers would make another radio missing, or clear the last radios that hold a trial
  back, the run doesn't report yet. It goes on, with surveys that ask every radio until its next
  wave.

### Trials
- A trial is a set of names. It's refused, with every radio at fault named, if one of them isn't on
  the map, is given up by `--leave` or has no route over the trial alone, or if another radio that
  isn't left behind has no route without the trial and those left behind.
- Those checks apply to a recorded trial too, but not while the state folder has a radio as switched
  or in doubt, nor once the trial has passed for good. A run that's refused records nothing.
- A trial's radios switch first, the farthest first by their shortest routes over each other on the
  map. One that another radio can't do without is kept, whether or not that radio is in the trial.
- A trial radio isn't switched while it has no route to come back by before the rest are switched.
- The soak starts once a survey has every trial radio on the new version, and the copies are done.
  It asks them every sixtieth of `--wait` or of `--soak`, whichever is shorter, and ends early with
  the first round in which one answers on the old firmware or misses `--tries` questions in a row.
- From the soak until the first order outside the trial, every survey has to find all of the trial
  on the new version. If one doesn't, or the soak failed, the run reports at once. Nothing more is
  copied or ordered, even in the trial.
- A trial radio that falls back after an earlier run switched it ends the run in the same way,
  whichever question finds that out, and whatever the radio answers later. That goes for one that's
  left behind too. Until the soak, one that this run switched just gets another order. So does
  any, if the last run was stopped during a wave's watch.
- A trial radio that's left behind, or has been taken off the map, still has to answer.
- A trial passes for good in the same save as the first order outside it. A radio outside it that's
  only found on the new version doesn't do that. From then on the report says `Trial passed`,
  whatever the trial's radios do.
- While the folder has a radio as switched or in doubt, a trial can't be added or changed, nor can
  its image. Otherwise another set or image replaces the recorded one, and has to pass for itself.
- `--trial-only` still copies the firmware everywhere. Without a trial, `--soak` does nothing.
