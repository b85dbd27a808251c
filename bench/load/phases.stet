// Runs one part of a load. `work` returns a checksum, so that the compiler can't drop it.
pub fn time(name: Str, work: fn() -> Int) {
  start = Clock.monotonic()
  checksum = work()
  Log.line("{name}: {(Clock.monotonic() - start).ms()} ms")
  Console.print("{name}: {checksum}")
}
