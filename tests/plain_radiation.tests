// Compares the radiation with a plain version, which draws each number as it needs it and takes
// every logarithm. A seed has to give the same strikes in both.
import magnets { Memory }
import random
import ../radiation { Hit, Radiation }

fn plain_strike(edit rng: random.Rng, edit memory: Memory) -> Hit {
  hit = Hit { address: rng.below(memory.size()), bit: rng.below(72) }
  memory.flip(hit.address, hit.bit)
  hit
}

fn plain_gap(edit rng: random.Rng) -> F64 { -(1.0 - rng.float()).ln() }

fn plain_expose(edit rng: random.Rng, edit memory: Memory, mean_strikes: F64) -> Int {
  var strikes = 0, arrival = plain_gap(edit rng)
  while arrival < mean_strikes {
    _ = plain_strike(edit rng, edit memory)
    strikes += 1
    arrival += plain_gap(edit rng)
  }

  strikes
}

const means = [0.0, -0.0, 5e-324, 1e-17, 0.01, 0.08, 0.5, 1.0, 1.5, 20.0]

type Step = strike | expose(u8, u8)

test "any calls make the plain version's strikes" (seed: u64, size: u8, steps: List<Step>) {
  var memory = Memory.new(Int(size) + 1), plain_memory = Memory.new(Int(size) + 1)
  var radiation = Radiation.new(seed), rng = random.new(seed)
  for step in steps {
    match step {
      :strike => expect radiation.strike(edit memory) == plain_strike(edit rng, edit plain_memory)
      :expose(pick, times) => for _ in 0..Int(times) % 40 {
        mean = means[Int(pick) % means.size]
        expect radiation.expose(edit memory, mean)
          == plain_expose(edit rng, edit plain_memory, mean)
      }
    }
  }

  for address in 0..memory.size() { expect memory.peek(address) == plain_memory.peek(address) }
}

test "a mean just beside a draw or an arrival makes the plain version's strikes" (seed: u64) {
  var ahead = random.new(seed), scratch = Memory.new(9)
  first_draw = ahead.float()
  arrival = -(1.0 - first_draw).ln()
  _ = plain_strike(edit ahead, edit scratch)
  second_draw = ahead.float()
  for edge in [first_draw, arrival, arrival + second_draw, arrival - (1.0 - second_draw).ln()] {
    for mean in [edge * (1.0 - F64.epsilon()), edge, edge * (1.0 + F64.epsilon())] {
      var memory = Memory.new(9), radiation = Radiation.new(seed), rng = random.new(seed)
      expect radiation.expose(edit memory, mean) == plain_expose(edit rng, edit memory, mean)
      expect radiation.strike(edit memory) == plain_strike(edit rng, edit memory)
    }
  }
}

test "a long exposure makes the plain version's strikes" {
  mean = each(150.0, 1000.0, 100_000.0)
  var memory = Memory.new(9), radiation = Radiation.new(2027), rng = random.new(2027)
  expect radiation.expose(edit memory, mean) == plain_expose(edit rng, edit memory, mean)
  expect radiation.strike(edit memory) == plain_strike(edit rng, edit memory)
}

test "a large memory is struck where the plain version strikes it" {
  var memory = Memory.new(5_000_003), radiation = Radiation.new(2027), rng = random.new(2027)
  for _ in 0..100 {
    expect radiation.strike(edit memory) == plain_strike(edit rng, edit memory)
  }
}
