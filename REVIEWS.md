# Reviews

## 2027-01-07, of ed4b04e
**Tried,** on the built program, with a driver that plays a pretend mesh:
- 1,500 drawn meshes of up to 11 radios, with trials and `--leave`. Their radios died, fell back,
  ignored orders or relayed without answering, and some runs were killed and resumed. None of the
  checks failed: a healthy radio blamed, a radio stranded, a radio reported without being asked.
  The first two weren't checked where a radio fell back late, nor stranding where one was dead from
  the start. Another 600, with lost calls and unmapped links, were checked for crashes and unasked
  radios.
- Calls that hang, timed against the build before the ticket on cut-off radios (26ecc50).
- `nohup`, a second worker, a driver that leaves a process behind, a state folder that's a link or
  whose orders.json is cut short, a map from a pipe or with odd names, and 20,001 radios.

### Bugs
**1. With a radio left behind, the time between waves grows with the radios that are cut off.**
- Input: a gateway with 16 chains of 8 radios, and a radio `hub` that links to all of them. All are
  healthy, and a call to one that's cut off hangs. Run with `--leave hub --parallel 16 --timeout
  300ms --wait 200ms --notice 50ms`.
- Right: the same time between any two waves, by the ticket's "Must hold" and rule 11 in NOTES.md,
  since nothing goes wrong. Without `hub`, each gap has 80 hung calls and takes about 1.6 s.
- Seen: the gaps had 80, 128, 176 and so on up to 416 hung calls, and grew from 1.7 s to 8.0 s. Each
  survey asked every switched radio three more times. The outage was three times as long.
- NOTES.md also says that a left radio that answers is a reason to ask, so two of its rules clash.
  Its open question only admits to waiting for the wave before.

**2. A dead radio holds up the questions to every later hop, even those that aren't behind it.**
- Input: a chain `g r1 … r10`, with a leaf `xN` on each `rN`. The leaves never come back from their
  reboot, and calls to them hang. Run with `--timeout 200ms --wait 3s --notice 300ms`, which is a
  hundredth of the defaults.
- Right: the ticket says to ask a radio "as soon as a neighbor answers on the new version". So `r3`
  is asked once `r2` has answered, whatever `x1` does. The build before the ticket reports 5.2 s
  after the last order.
- Seen: from `r3` on, each hop was first asked 0.7 s after the one before, and the report took
  17.5 s. At the defaults that would be 29 minutes in place of 9, and running it again costs as
  much. README.md and NOTES.md don't mention it.

**3. The report advises a `--leave` that the next run refuses.**
- Input: gateways `g` and `spare`, and a chain `g a b spare`, with `a` dead from the start. Run with
  `--trial spare`. The report says "go on without them by adding --leave a". Add that.
- Right: the upgrade goes on, or the advice names what it takes, which is `--leave a --leave b`.
- Seen: exit code 2, and "the trial is refused; no route without the trial: b". If the dead radio is
  in the trial, the advice is to leave it, and that's refused as "given up by --leave".

### For the owner to decide
Each of these was seen. All but the last follow from the ticket, README.md or NOTES.md.
- **A radio that falls back is now stranded if its route is a link that the map lacks.** The map has
  the chain `g a b c`, `c` can also hear `g`, and it falls back just after `b` has switched. The
  build before the ticket heard `c` and stopped. This one doesn't ask it, switches `a` and `g`, and
  calls it missing.
- **A healthy radio behind a missing relay can be called missing,** which SPEC.md rules out. With
  gateways `g` and `h` and a chain `g a x h`, `h` is upgraded, `x` has fallen back and `a` is dead.
  Both `a` and `x` are listed as missing, and as roofs to visit.
- **A trial can pass without running the image.** Its one radio was already on the new version, and
  the image didn't boot. All the others were switched and lost, and the report said `Trial passed`.
- **One lost confirmation stops the upgrade with the far edge dark,** until someone adds `--leave`.
  The radio had switched and was healthy, but it was the first roof to visit.
- **A link that's on the map but dead can stop it too.** With a chain `g a b` and a dead link `g b`,
  `a` and `b` were in one wave. `a` went down before `b` had its order, and both stayed cut off.
- **A very high `--parallel` gets healthy radios called missing, without a warning.** With 5,001
  radios that answer at once, `--parallel 5000 --timeout 1s` listed 768 as missing. `--parallel 32`
  upgraded them all, even with half of that time limit.

## 2027-01-08, of 7b78fb3
The code is the same as in the review above, so this one looks elsewhere and doesn't repeat it.

**Tried,** on the built program, with a driver that plays a pretend mesh:
- On a terminal: Ctrl-C during a wave's orders, and a driver that asks for a password.
- Garbled statuses, a driver that ignores SIGTERM, a worker that's paused for longer than
  `--timeout`, a copy that hangs, and too few open files.
- A state folder that's removed during a run, an image from a pipe, a wrong `--to`, and huge times.
- Following the report's advice, renaming radios, and the order of the roofs with `--leave`.
- 900 drawn meshes of 4 to 12 radios that are slow to rejoin. The 300 healthy ones kept to `plan`'s
  waves. The 300 with a radio that always falls back finished once it was mended. In the 300 with
  several faults, following the advice came to an end and no healthy radio was called missing.

### Bugs
Each was run with `--wait 300ms --notice 60ms --timeout 300ms`.

**1. One radio that asks for a password ends every run, and `--leave` doesn't help.**
- Input: a gateway `g` with a chain `g a b c` and a leaf `mill`. Run from a terminal. Once `c` has
  its order, the driver's calls for `mill` do `read x </dev/tty`, as ssh does for a password or an
  unknown host key. Then run again with `--leave mill`.
- Right: the message names `mill`, and the second run upgrades the other four. README.md suggests a
  script around ssh, and says that `--leave` goes on without a radio. NOTES.md only ends that run
  for a driver that can't be started, and this one starts. The owner had the same thing mended for
  exit code 127.
- Seen: both runs ended with exit code 2, no report and "can't run the driver: … it needed the
  terminal", which names no radio. `c` stayed cut off. The only advice was "use group: :inherit",
  which isn't an option. With no terminal, the second run upgraded the four and exited with 0.

**2. A garbled status of two words counts as a fall-back, and erases a confirmed order.**
- Input: a healthy chain `g a b`. `b` confirms its order and boots the new version. In the survey
  after its watch, one status call for it prints `Connection refused` and exits with 0, as a driver
  does if a pipeline hides a failure.
- Right: by NOTES.md, "a status that can't be read is logged, and counts as no answer", and
  `refused` is no SHA-256. All three radios are upgraded.
- Seen: nothing was logged about the status, and `b`'s order was dropped from orders.json. The
  upgrade stopped with `b` cut off, and the report listed it as missing, with "hasn't had its
  order". The same line during the watch put the order in doubt, which stopped the next run too.
  `No route to host` in its place was logged, and did no harm.

**3. A relay that carries traffic without answering stops the whole mesh, and the map is blamed.**
- Input: gateways `g` and `h`, with separate chains `g m x` and `h a b c d`. Once `d` has its order,
  `m` stops answering but goes on relaying, which the ticket says that a relay can do.
- Right: `h`'s five radios are upgraded, as they are when `m` dies outright. By NOTES.md, once some
  are cut off, a radio that holds things up "stops only the radios on its route and those that
  couldn't come back without them". Its exception is for a radio with no route "that the map knows",
  but `x`'s route is on the map.
- Seen: nothing more was switched, and `d` stayed cut off. `x` "answers by no known route, so mend
  the map", though the map is right.
- With the links `x d` and `d e` as well, the report's advice to "go on without them by adding
  --leave m" fails too. That run switched nothing and listed no roof as holding things up, with
  three radios cut off. It took `--leave x` too, which gives up a healthy radio.

### For the owner to decide
Each of these was seen, and no rule forbids it.
- **A gateway's name can decide whether the town stays dark.** Gateways `g` and `spare` both link to
  `s`, which always falls back, and the town is the chain `g a b c`. `g` was kept as the route to
  `s`, `spare` was switched, and `a`, `b` and `c` stayed cut off. With `spare` renamed `aux`, that
  one was kept, and every radio answered. In 2 of the 300 drawn meshes with such a radio, keeping
  another route of the same length would have left fewer cut off.
- **A trial that falls back after `--trial-only` doesn't stop the upgrade.** Both trial radios went
  back to the old firmware between the runs. The next run switched them again, soaked them and
  upgraded the town. It said `Trial passed`, and nothing of the fall-backs, which are what a week of
  living with the firmware would be for.
- **A copy that hangs keeps unrelated radios dark.** With separate chains `g x y` and `h a b`, `y`
  fell back and its new copies hung. At a hundredth of the default times, `a` was ordered 30.6 s
  after `b`, where the watch takes 3 s. At the defaults that's 45 more minutes with `b` cut off.
- **A radio that was left behind can be the first roof, ahead of a dead one.** With the routes
  `g mill barn` and `g attic barn`, `--leave attic` and a `mill` that never comes back, the healthy
  `attic` came first, by its name, and got the credit for `barn`. `mill` came second with no reason.
- **A misspelled `--to` ends in a visit to a healthy roof.** With `--to v2.0` for `2.0`, the chain
  `g a b` was upgraded, and then `b` was ordered twice more. The report had none upgraded, and said
  that `b` "runs 2.0, and didn't switch when told to".
- **An image from a pipe is accepted,** as in `<(cat image)`, though the driver can't read it. Every
  copy failed, and every radio was listed as a roof to visit.
