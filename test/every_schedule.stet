// The smallest world in which a write can race with another task's write and load.

import ../tests/explorer { Bounds, explore }

fn main() {
  states = explore(Bounds { objects: 2, fields: 1, variables: [1, 2], has_turnover: true })
  Console.print("Every rule holds in all {states.with_commas()} states.")
}
