import /tests/helpers { link }

test "a mesh joins each process to every other" {
  expect Topology.mesh(["a", "b"]).channels.keys() == [link("a", "b"), link("b", "a")]
  expect Topology.mesh(["a", "b", "c"]).channels.size == 6
  expect Topology.mesh(["a"]).channels.is_empty()
}

test "parallel channels and loops are allowed" {
  urgent = Channel { from: "a", to: "b", label: "urgent" }
  expect Topology(["a", "b"], [link("a", "b"), urgent, link("a", "a")]).channels.size == 3
  expect "{link("a", "b")}, {urgent}" == "a -> b, a -> b (urgent)"
}

test "a topology that makes no sense is refused" {
  expect Topology([], []) fails :no_processes
  expect Topology(["a", "a"], []) fails :repeated_process("a")
  expect Topology(["a"], [link("a", "b")]) fails :unknown_process("b")
  expect Topology(["a"], [link("b", "a")]) fails :unknown_process("b")
  expect Topology(["a", "b"], [link("a", "b"), link("a", "b")]) fails :repeated_channel(_)
}

test "markers only spread along channels" {
  pipeline = Topology(
    ["left", "right", "merge", "sink"],
    [link("left", "merge"), link("right", "merge"), link("merge", "sink"), link("sink", "merge")],
  )

  expect pipeline.unreached_from(["sink"]) == ["left", "right"]
  expect pipeline.unreached_from(["left"]) == ["right"]
  expect pipeline.unreached_from(["left", "right"]).is_empty()
  expect pipeline.unreached_from([]).size == 4
  expect pipeline.unreached_from(["nobody"]) fails :unknown_process("nobody")
}
