// The laws are about calls that return, so this runs them from every place in a pass.
test "three ticks from any place visit each of ten words once, and repair it" {
  var memory = Memory.new(10, words_per_tick: 4)
  for _ in 0..each(0..3) { _ = memory.tick() }
  watched = each(0..10)
  other = (watched + 1) % 10
  events: List<Event> = [:tick, :write(other, 7), :flip(other, 3), :tick, :read(other), :tick]
  expect every_word_has_its_turn(memory, watched, events) == 1
  expect no_flip_outlasts_a_pass(memory, watched, 1500, 70, events) == :clean(1500)
}
