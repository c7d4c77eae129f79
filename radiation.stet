// A repeatable source of bit flips. Each strike is equally likely to hit any stored bit, check bits
// included, whatever was hit before. The same seed and the same calls give the same strikes.

pub module

must only panic explicitly

import random
import ./magnets { Bit, Memory, Word, word_bits }

pub type Radiation { rng: random.Rng }

// The bit that a strike flipped.
pub data Hit { address: Size, bit: Bit }

pub fn Radiation.new(seed: u64) -> Radiation uses nothing {
  claim never panics

  Radiation { rng: random.new(seed) }
}

// Flips one bit of the memory, which can't be empty.
pub fn Radiation.strike(edit self, edit memory: Memory) -> Hit uses nothing {
  require memory.size() > 0

  claim result.address < memory.size()
  claim memory.stored(result.address) == (old memory).stored(result.address).flipped(result.bit)
  claim memory.is_reported(result.address) == (old memory).is_reported(result.address)
  claim memory.differs_only_at(old memory, result.address) and memory.stats == (old memory).stats
  claim terminates
  claim never panics
  claim never allocates

  hit = Hit { address: @rng.below(memory.size()), bit: @rng.below(word_bits) }
  memory.flip(hit.address, hit.bit)
  hit
}

// Strikes the memory a random number of times, and returns how many. The number has a Poisson
// distribution, as for particles that arrive independently. Its mean may be a fraction, and the
// call takes time in proportion to it.
pub inline fn Radiation.expose(edit self, edit memory: Memory, mean_strikes: F64) -> Int
    uses nothing {
  require memory.size() > 0, mean_strikes.is_finite(), mean_strikes >= 0.0

  claim result == Radiation.strike.calls.size
  claim is_struck_by(memory, old memory, Radiation.strike.calls)
  claim if mean_strikes == 0.0 { result == 0 }
  claim never panics except [one_more]
  claim never allocates

  // Most exposures are brief and make no strike. A gap is never less than its draw, so those don't
  // need the logarithm.
  first = @rng.float()
  if first >= mean_strikes { return 0 }

  @strike_until(edit memory, gap_for(first), mean_strikes)
}

// Makes the strike that arrives at `first` and those that follow it, if they come before `end`.
fn Radiation.strike_until(edit self, edit memory: Memory, first: F64, end: F64) -> Int {
  require memory.size() > 0

  claim result == Radiation.strike.calls.size
  claim is_struck_by(memory, old memory, Radiation.strike.calls)

  var strikes = 0, arrival = first
  while arrival < end {
    _ = @strike(edit memory)
    strikes = one_more(strikes)
    draw = @rng.float()
    if arrival + draw >= end { break }
    arrival += gap_for(draw)
  }

  strikes
}

// This is to strikes what `add_to_count` is to the statistics, and would also take centuries to
// overflow. It can't call that, since a claim excuses only a panic that's written in the function
// that it names, and callers' claims about an exposure name this one.
internal fn one_more(strikes: Int) -> Int {
  strikes.checked_add(1) else panic("a count overflowed")
}

// Turns a draw from 0 to 1 into the time from one strike to the next, which is exponentially
// distributed with a mean of 1.
fn gap_for(draw: F64) -> F64 { -(1.0 - draw).ln() }

// The bits that these strikes named have flipped, and nothing else in the memory has changed.
pub spec fn is_struck_by(
  after: Memory,
  before: Memory,
  strikes: [CallOf<Radiation.strike>],
) -> Bool {
  after.size() == before.size()
    and after.words_per_tick == before.words_per_tick
    and after.cursor == before.cursor
    and after.stats == before.stats
    and every address in 0..after.size() {
      after.stored(address) == struck(before.stored(address), address, strikes)
        and after.is_reported(address) == before.is_reported(address)
    }
}

// What these strikes make of the word at an address.
pub spec fn struck(word: Word, address: Int, strikes: [CallOf<Radiation.strike>]) -> Word {
  latest = strikes.last() else return word
  earlier = struck(word, address, strikes[..strikes.size - 1])
  if latest.result is some(hit) and hit.address == address {
    earlier.flipped(hit.bit)
  } else {
    earlier
  }
}
