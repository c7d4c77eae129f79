// Times a control program that keeps a million settings under radiation. Before each tick it makes
// three reads and a write at scattered addresses, and it rewrites each setting that's lost.
//
// The answers go to standard output and the times to standard error, so that two builds can be
// compared. An argument sets the number of passes.
import magnets { Memory }
import ../radiation { Radiation }

const size = 1_000_000
const words_per_strike = 800.0

fn setting_for(address: Size) -> u64 { (u64(address) + 1) *% 0x9e37_79b9_7f4a_7c15 }

// Steps a linear congruential generator, and scales its high half to an address.
fn next_address(edit state: u64) -> Size {
  state = state *% 6_364_136_223_846_793_005 +% 1_442_695_040_888_963_407
  Int(((state >> 32) * size) >> 32)
}

fn run(words_per_tick: Size, passes: Int) {
  var memory = Memory.new(size, words_per_tick), radiation = Radiation.new(2027)
  for address in 0..size { memory.write(address, setting_for(address)) }

  mean_strikes = F64(words_per_tick) / words_per_strike
  var state: u64 = 1, sum: u64 = 0, strikes = 0, rewrites = 0
  while memory.stats.passes < passes {
    strikes += radiation.expose(edit memory, mean_strikes)
    for _ in 0..3 {
      address = next_address(edit state)
      match memory.read(address) {
        :clean(setting) | :corrected(setting) => sum = sum +% setting
        :unrecoverable => {
          memory.write(address, setting_for(address))
          rewrites += 1
        }
      }
    }

    target = next_address(edit state)
    memory.write(target, state)

    scrub = memory.tick()
    if scrub.unrecoverable == 0 { continue }
    for address in scrub.start..scrub.end {
      if memory.peek(address) is :unrecoverable {
        memory.write(address, setting_for(address))
        rewrites += 1
      }
    }
  }

  Console.print("{words_per_tick} words a tick: {strikes} strikes, {rewrites} rewrites, sum {sum}")
  Console.print("{memory.stats}")
}

fn main() {
  passes = match Env.args() {
    [] => 300
    [count] => count.to_int() else panic("the number of passes isn't a number")
    else => panic("usage: control [PASSES]")
  }

  for words_per_tick in [8, 64] {
    start = Clock.monotonic()
    run(words_per_tick, passes)
    Log.line("{words_per_tick} words a tick took {(Clock.monotonic() - start).ms()} ms")
  }
}
