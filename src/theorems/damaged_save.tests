import /tests/helpers { lone_snapshot }

// A save that always failed would satisfy the theorem too, so this shows one that doesn't.
test "the theorem's snapshot is saved, and reads back unless it's damaged" {
  snapshot = lone_snapshot(5)
  expect save_and_read(snapshot, :nothing).read_back == snapshot
  expect save_and_read(snapshot, :cut_to(20)).refusal == :damaged
}
