// Numbers batches whose common variables came from a hostile process, and so all overlap. Each call
// takes a fraction of a second, and would take minutes if it read much of each variable.

import startblock { Contents, numbered_batches }
import ./common { copies, long_size, promptly, stack }

const count = 2_000_000
const limit = 64_000_000

type Variable = empty | long_value | long_name | nearly_the_name
type Name = short | long

fn main() {
  for variable in Variable.all {
    for name in Name.all { promptly("{variable}, {name}", () => number(variable, name)) }
  }
}

fn number(kind: Variable, length: Name) {
  long = "x".repeat(long_size)
  name = if length == :short { "x" } else { long }
  variable = match kind {
    :empty => ""
    :long_value => "x={long}"
    :long_name => "{long}=1"
    :nearly_the_name => "{long[1..]}y=1"
  }

  common = Contents { environment: copies(variable, count) }
  fits = kind == :empty or (kind == :long_value and length == :short)
  batches = numbered_batches(stack, limit, common, ["a"], name) catch :no_room(_) {
    if fits { panic("the batch should have fitted") }
    return
  }

  if not fits { panic("the batch should have been refused") }
  if batches[0].contents().environment.last() != "{name}=1/1".bytes { panic("it has no number") }
}
