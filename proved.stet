// The package's promise, proved of its real calls over any history. Users can't import this file.
import ./hamming { encode }
import ./magnets { Bit, Memory, Reading, Word }

pub type Event = write(Size, u64) | read(Size) | flip(Size, Bit) | tick

// Which of a word's bits are flipped, as an onlooker who saw every event would know.
pub type Damage =
  | intact
  | one(Bit)
  | two(Bit, Bit)
  | beyond  // A third has flipped, so nothing is promised until the next write.

fn Damage.after_flip(self, bit: Bit) -> Damage {
  match self {
    :intact => :one(bit)
    :one(first) => if bit == first { :intact } else { :two(first, bit) }
    :two(first, second) if bit == first => :one(second)
    :two(first, second) if bit == second => :one(first)
    :two(_, _) | :beyond => :beyond
  }
}

fn Damage.after_visit(self) -> Damage {
  if self is :one(_) { :intact } else { self }
}

fn is_promised(reading: Reading, setting: u64, damage: Damage) -> Bool {
  match damage {
    :intact => reading == :clean(setting)
    :one(_) => reading == :corrected(setting)
    :two(_, _) => reading == :unrecoverable
    :beyond => true
  }
}

// Watches one word of a new memory through any events, at any addresses. Every read of it gives the
// last setting that was written, unless two bits are flipped, and then it's unrecoverable.
pub fn reads_keep_the_promise(
  size: Size,
  words_per_tick: magnets.WordsPerTick,
  watched: Size,
  events: [Event],
) -> Bool {
  require watched < size

  claim result

  var memory = Memory.new(size, words_per_tick), setting: u64 = 0, damage = Damage.intact
  for event in events {
    invariant memory.size() == size and holds(memory.stored(watched), setting, damage)

    proof damage_decides(memory.stored(watched), setting, damage)
    match event {
      :write(address, fresh) if address < size => {
        memory.write(address, fresh)
        if address == watched { (setting, damage) = (fresh, Damage.intact) }
      }
      :read(address) if address < size => {
        reading = memory.read(address)
        if address == watched {
          if not is_promised(reading, setting, damage) { return false }
          damage = damage.after_visit()
        }
      }
      :flip(address, bit) if address < size => {
        proof flip_is_tracked(memory.stored(watched), setting, damage, bit)
        memory.flip(address, bit)
        if address == watched { damage = damage.after_flip(bit) }
      }
      :tick => {
        scrub = memory.tick()
        if scrub.start <= watched < scrub.end { damage = damage.after_visit() }
      }
      :write(_, _) | :read(_) | :flip(_, _) => {}  // There's no such address.
    }
  }

  true
}

// The word's bits are exactly those that were written, with this damage.
spec fn holds(word: Word, setting: u64, damage: Damage) -> Bool {
  match damage {
    :intact => word == encode(setting)
    :one(bit) => word == encode(setting).flipped(bit)
    :two(first, second) =>
      first != second and word == encode(setting).flipped(first).flipped(second)
    :beyond => true
  }
}

proof fn damage_decides(word: Word, setting: u64, damage: Damage) {
  require holds(word, setting, damage)

  claim is_promised(word.decode(), setting, damage)
  claim holds(magnets.repaired(word), setting, damage.after_visit())

  match damage {
    :intact => hamming.no_flip_is_clean(setting)
    :one(bit) => hamming.one_flip_is_corrected(setting, bit)
    :two(first, second) => hamming.two_flips_are_detected(setting, first, second)
    :beyond => {}
  }
}

proof fn flip_is_tracked(word: Word, setting: u64, damage: Damage, bit: Bit) {
  require holds(word, setting, damage)

  claim holds(word.flipped(bit), setting, damage.after_flip(bit))

  match damage {
    :one(first) => flips_cancel(encode(setting), first, first)
    :two(first, second) => flips_cancel(encode(setting), first, second)
    :intact | :beyond => {}
  }
}

proof fn flips_cancel(word: Word, first: Bit, second: Bit) {
  claim word.flipped(first).flipped(first) == word by bits
  claim word.flipped(first).flipped(second).flipped(second) == word.flipped(first) by bits
  claim word.flipped(first).flipped(second).flipped(first) == word.flipped(second) by bits
}
