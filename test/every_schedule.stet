// Explores the worlds that take seconds. The first is the smallest in which a write can race with
// another task's write and load, and the others have a second field, a third task or a third
// object.

import ../tests/explorer { Bounds, explore }

fn main() {
  for bounds in [
    Bounds { objects: 2, fields: 1, variables: [1, 2], has_turnover: true },
    Bounds { objects: 2, fields: 2, variables: [1, 1], has_turnover: true },
    Bounds { objects: 2, fields: 2, variables: [2], has_turnover: true },
    Bounds { objects: 1, fields: 1, variables: [1, 1, 1], has_turnover: true },
    Bounds { objects: 3, fields: 1, variables: [2], has_turnover: true },
  ] {
    Console.print("{bounds}: every rule holds in {explore(bounds).with_commas()} states")
  }
}
