import ./helpers { network_of, reaction }

test "a balanced reaction is kept" {
  var network = network_of(["H2", "O2", "H2O"])
  network.add(reaction([(2, 0), (1, 1)], [(2, 2)], 1.0))
  expect network.reactions.size == 1
}

test "an unbalanced reaction is refused, with what differs" {
  var network = network_of(["H2", "O2", "H2O", "H2^+"])
  expect network.add(reaction([(1, 0), (1, 1)], [(1, 2)], 1.0)) fails Imbalance {
    of: :atom("O"),
    left: 2,
    right: 1,
  }

  expect network.add(reaction([(1, 0)], [(1, 2)], 1.0)) fails Imbalance {
    of: :atom("O"),
    left: 0,
    right: 1,
  }

  expect network.add(reaction([(1, 0)], [(1, 3)], 1.0)) fails Imbalance {
    of: :charge,
    left: 0,
    right: 1,
  }

  expect network.reactions.is_empty()
}

test "the largest counts are compared exactly" {
  var network = network_of(["C4294967295", "C"])
  expect network.add(reaction([(65535, 0)], [(65535, 0), (1, 1)], 1.0)) fails Imbalance { .. }
}
