// Each program in this folder takes four numbers. The last says how often to repeat its work, and
// test/work.sh counts the instructions that the repeats add.

pub fn four_numbers(usage: Str) -> (Int, Int, Int, Int) {
  numbers = Env.args().map(arg => arg.to_int() else panic("an argument isn't a number"))
  [first, second, third, repeats] = numbers else panic("usage: {usage}")
  (first, second, third, repeats)
}
