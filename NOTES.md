# Notes

## Open questions
- **Is a silent radio "still awaiting its order"?** We say yes, unless it accepted one. So a radio
  that is down, or whose order was never acknowledged, keeps its relays on the old firmware until it
  answers or the operator gives it up with `--leave`. The price is that radios which have already
  switched may stay cut off until someone decides.
- **How does the worker talk to a radio?** SPEC.md names no protocol, so the operator supplies a
  driver program. We take it that gateways can be reached on either firmware, as over a wire.

## Rules that must always hold
1. A radio is never told to switch while it's the only known route to one still awaiting its order.
2. Radios being switched together are judged together: none of them counts as a route, for the
   others or for the radios that remain.
3. A radio hidden behind a missing relay is reported as unknown, never as failed.
4. No radio is told to switch until it has shown that it holds an intact copy of the firmware.
5. A radio is listed as upgraded only if it has answered on the new version.
6. A worker that is stopped and started again never forgets an order that it may have sent.
