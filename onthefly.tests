test "what's kept for reports doesn't grow with cycles, waits or tasks that came and went" {
  var runtime = Runtime(capacity: 0, field_count: 1)
  runtime.set_patience(20)
  for _ in 0..50 {
    ids = [runtime.start(1), runtime.start(1)]
    while runtime.run_collector() is not none {}
    expect runtime.ledger.last?.runs.size == 5 * ids.size and runtime.ledger.current is none
    for id in ids { runtime.end(id) }
  }
}
