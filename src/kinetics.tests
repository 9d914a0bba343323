import ./helpers { network_of, reaction }

// 2 NO + O2 <=> 2 NO2, and NO + NO + Pt -> N2 + O2 + Pt.
fn example(splitting_orders: [(Size, u16)] = []) -> Kinetics {
  var oxidation = reaction([(2, 0), (1, 1)], [(2, 2)], 3.0, 0.5)
  oxidation.forward = RateConstant { value: 3.0, reference_kelvin: 300.0, activation_energy: 4e4 }
  var splitting = reaction([(1, 0), (1, 0), (1, 4)], [(1, 3), (1, 1), (1, 4)], 0.25)
  splitting.orders = Map.of_pairs(splitting_orders)
  Kinetics(network_of(["NO", "O2", "NO2", "N2", "Pt"], [oxidation, splitting]))
}

test "rates follow mass action" {
  expect example().net_rates([2.0, 5.0, 4.0, 9.0, 3.0], 300.0) == [52.0, 3.0]
  expect example().gross_rates([2.0, 5.0, 4.0, 9.0, 3.0], 300.0) == [68.0, 3.0]
}

test "an order is its species' whole power, and the other reactants keep theirs" {
  amounts = [2.0, 5.0, 4.0, 9.0, 3.0]
  expect example([(0, 1)]).net_rates(amounts, 300.0) == [52.0, 0.25 * 2.0 * 3.0]
  expect example([(0, 0)]).net_rates(amounts, 300.0) == [52.0, 0.25 * 3.0]
  expect example([(4, 3)]).net_rates(amounts, 300.0) == [52.0, 0.25 * 4.0 * 27.0]
  expect example([(4, 0), (0, 0)]).net_rates(amounts, 300.0) == [52.0, 0.25]
}

test "only a reactant that's used up at order 0 is rationed" {
  scarce: Set<Size> = Set.of([0, 4])
  amounts = [0.5 * last_trace, 0.0, 0.0, 0.0, 0.0]
  expect example([(0, 0), (4, 0)])
    .rationed(scarce)
    .net_rates(amounts, 300.0)[1]
    .is_near(0.125, 1e-15)
  expect example([(0, 1), (4, 0)]).needs.is_empty()
}

fn each_example() -> Kinetics {
  each(example(), example([(0, 0)]), example([(0, 1), (4, 0)]), example([(4, 2), (0, 3)]))
}

test "species change by their coefficients, and a catalyst doesn't" {
  expect each_example().change_from([1.0, 10.0], List.filled(5, 0.0))
    == [-22.0, 9.0, 2.0, 10.0, 0.0]
}

test "a small change survives huge ones that cancel" {
  forward = reaction([(3, 0)], [(1, 1)], 1.0)
  backward = reaction([(1, 1)], [(3, 0)], 1.0)
  kinetics = Kinetics(network_of(["C", "C3"], [forward, forward, backward]))
  expect kinetics.change_from([0.125, 9e15 + 1.0, 9e15], [0.0, 0.0]) == [-3.375, 1.125]
  expect kinetics.change_from([0.125, 9e15, 0.0], [2.7e16, 0.0])[0] == -0.375
}

test "derivatives match finite differences, even at zero" (amounts: [u8; 5]) {
  kinetics = each_example()
  at = amounts.map(amount => F64(amount) / 100.0)
  exact = kinetics.derivatives(at, 310.0)
  for index in 0..2 {
    warming = kinetics.net_rates(at, 310.001)[index] - kinetics.net_rates(at, 309.999)[index]
    expect (exact.by_kelvin[index] - warming / 0.002).abs() < 1e-6

    for species in 0..5 {
      var above = copy at, below = copy at
      above[species] += 1e-5
      below[species] -= 1e-5
      rise = kinetics.net_rates(above, 310.0)[index] - kinetics.net_rates(below, 310.0)[index]
      partials = exact.by_concentration.filter(p => p.reaction == index and p.species == species)
      expect (partials.sum(p => p.value) - rise / 2e-5).abs() < 1e-6
    }
  }
}

test "the derivatives by the volume match finite differences" (amounts: [u8; 5]) {
  kinetics = each_example()
  at = amounts.map(amount => F64(amount) / 100.0)
  above = kinetics.diluted_rates(at, 310.0, 1.0 + 1e-6)
  below = kinetics.diluted_rates(at, 310.0, 1.0 - 1e-6)
  for index, slope in kinetics.by_volume(at, 310.0) {
    expect (slope - (above[index] - below[index]) / 2e-6).abs() < 1e-6
  }
}
