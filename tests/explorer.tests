// test/ and slow/ explore larger worlds, in an optimized build.
test "every rule holds on every schedule of two tasks and one object" {
  expect explore(Bounds { objects: 1, fields: 1, variables: [1, 1], has_turnover: true }) > 1000
}
