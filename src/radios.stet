// What the worker can ask of a radio.

// The version that a radio runs, and the SHA-256 in hex of the image that it would switch to.
pub data Status { version: Text, staged: Text? }

// The worker's own side is broken, so the call says nothing about the radio.
pub data DriverError { message: Text }

// Callers set the time limits. A call that isn't confirmed may still have taken effect.
pub port Radios {
  status(name: Str) within forever -> answered(Status) | silent | broken(DriverError)
  stage(name: Str) within forever -> confirmed | unconfirmed | broken(DriverError)
  switch(name: Str) within forever -> confirmed | unconfirmed | broken(DriverError)
}
