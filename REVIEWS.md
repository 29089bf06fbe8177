# Reviews

## 2027-01-07, of ed4b04e
**Tried,** on the built program, with a driver that plays a pretend mesh:
- 1,500 drawn meshes of up to 11 radios, with trials and `--leave`. Their radios died, fell back,
  ignored orders or relayed without answering, and some runs were killed and resumed. None of the
  checks failed: a healthy radio blamed, a radio stranded, a radio reported without being asked.
  The first two weren't checked where a radio fell back late, nor stranding where one was dead from
  the start. Another 600, with lost calls and unmapped links, were checked for crashes and unasked
  radios.
- Calls that hang, timed against the build before the ticket on cut-off radios (26ecc50).
- `nohup`, a second worker, a driver that leaves a process behind, a state folder that's a link or
  whose orders.json is cut short, a map from a pipe or with odd names, and 20,001 radios.

### Bugs
**1. With a radio left behind, the time between waves grows with the radios that are cut off.**
- Input: a gateway with 16 chains of 8 radios, and a radio `hub` that links to all of them. All are
  healthy, and a call to one that's cut off hangs. Run with `--leave hub --parallel 16 --timeout
  300ms --wait 200ms --notice 50ms`.
- Right: the same time between any two waves, by the ticket's "Must hold" and rule 11 in NOTES.md,
  since nothing goes wrong. Without `hub`, each gap has 80 hung calls and takes about 1.6 s.
- Seen: the gaps had 80, 128, 176 and so on up to 416 hung calls, and grew from 1.7 s to 8.0 s. Each
  survey asked every switched radio three more times. The outage was three times as long.
- NOTES.md also says that a left radio that answers is a reason to ask, so two of its rules clash.
  Its open question only admits to waiting for the wave before.

**2. A dead radio holds up the questions to every later hop, even those that aren't behind it.**
- Input: a chain `g r1 … r10`, with a leaf `xN` on each `rN`. The leaves never come back from their
  reboot, and calls to them hang. Run with `--timeout 200ms --wait 3s --notice 300ms`, which is a
  hundredth of the defaults.
- Right: the ticket says to ask a radio "as soon as a neighbor answers on the new version". So `r3`
  is asked once `r2` has answered, whatever `x1` does. The build before the ticket reports 5.2 s
  after the last order.
- Seen: from `r3` on, each hop was first asked 0.7 s after the one before, and the report took
  17.5 s. At the defaults that would be 29 minutes in place of 9, and running it again costs as
  much. README.md and NOTES.md don't mention it.

**3. The report advises a `--leave` that the next run refuses.**
- Input: gateways `g` and `spare`, and a chain `g a b spare`, with `a` dead from the start. Run with
  `--trial spare`. The report says "go on without them by adding --leave a". Add that.
- Right: the upgrade goes on, or the advice names what it takes, which is `--leave a --leave b`.
- Seen: exit code 2, and "the trial is refused; no route without the trial: b". If the dead radio is
  in the trial, the advice is to leave it, and that's refused as "given up by --leave".

### For the owner to decide
Each of these was seen. All but the last follow from the ticket, README.md or NOTES.md.
- **A radio that falls back is now stranded if its route is a link that the map lacks.** The map has
  the chain `g a b c`, `c` can also hear `g`, and it falls back just after `b` has switched. The
  build before the ticket heard `c` and stopped. This one doesn't ask it, switches `a` and `g`, and
  calls it missing.
- **A healthy radio behind a missing relay can be called missing,** which SPEC.md rules out. With
  gateways `g` and `h` and a chain `g a x h`, `h` is upgraded, `x` has fallen back and `a` is dead.
  Both `a` and `x` are listed as missing, and as roofs to visit.
- **A trial can pass without running the image.** Its one radio was already on the new version, and
  the image didn't boot. All the others were switched and lost, and the report said `Trial passed`.
- **One lost confirmation stops the upgrade with the far edge dark,** until someone adds `--leave`.
  The radio had switched and was healthy, but it was the first roof to visit.
- **A link that's on the map but dead can stop it too.** With a chain `g a b` and a dead link `g b`,
  `a` and `b` were in one wave. `a` went down before `b` had its order, and both stayed cut off.
- **A very high `--parallel` gets healthy radios called missing, without a warning.** With 5,001
  radios that answer at once, `--parallel 5000 --timeout 1s` listed 768 as missing. `--parallel 32`
  upgraded them all, even with half of that time limit.
