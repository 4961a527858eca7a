// Explores the worlds that take minutes, and about 6 GB of memory. Run it after any change to the
// phases, the barriers or the handshake.

import ../tests/explorer { Bounds, explore }

fn main() {
  for bounds in [
    Bounds { objects: 2, fields: 1, variables: [2, 2], has_turnover: true },
    Bounds { objects: 2, fields: 1, variables: [1, 1, 1], has_turnover: true },
    Bounds { objects: 3, fields: 1, variables: [1, 2], has_turnover: false },
  ] {
    Console.print("{bounds}: every rule holds in {explore(bounds).with_commas()} states")
  }
}
