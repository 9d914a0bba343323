// The care that a step needs where a reaction uses up a reactant at order 0. None of it does
// anything in a batch that has no such reactant.
//
// The rate law has a corner where the reactant runs out. Above that, it's used at the same rate
// however little there is. Below it, the reactant is scarce, and `Kinetics.rationed` has the rate
// fall very steeply with it.
// - The method's error estimate can't see the corner. So `find_scarce` picks a side for the whole
//   step, and `overrun_error` refuses a step that crosses over.
// - Below the corner, the steep rates upset the stages' equations. `pad_diagonals` and
//   `rations_are_settled` deal with that.
// - Just above it, the rates' rounding can be more than the tolerance, and `noise` allows for that.

import ./kinetics { Kinetics, Partial, last_trace }
import ./linear { Entry }
import ./rosenbrock { Curve, Solution, StageSystem }
import ./state { State }
import ./tolerance { Allowance, Noise, Tolerance, negligible_share, rate_rounding, worst_ratio }

// A scarce reactant's diagonal is raised by this share, which is well above a pivot's rounding.
const padding = 1e-12

// Returns the reactants that are below the corner for a step from `start`. The margin stops a
// supply that just matches its use from changing sides with every rounding.
pub fn find_scarce(kinetics: Kinetics, start: State, tolerance: Tolerance) -> Set<Size> {
  kinetics.scarce_in(start.concentrations, last_trace * (1.0 + 0.5 * tolerance.relative))
}

// Returns how far a step went past a corner, as a multiple of what's allowed. A long step could
// pass one and come back, so the whole of its path is checked. `turnover` is what went through each
// reaction.
pub fn overrun_error(
  system: StageSystem,
  solution: Solution,
  scarce: Set<Size>,
  turnover: [F64],
  allowance: Allowance,
) -> F64 {
  var worst = 0.0
  for need in system.kinetics.needs {
    first = system.start.concentrations[need.species]
    final = solution.end.concentrations[need.species]
    (lowest, highest) =
      path_bounds(first, final, solution.curve_of(need.species), system.step.inflow.liters)
    error = if scarce.has(need.species) {
      excess_error(highest, turnover[need.reaction], allowance.tolerance)
    } else {
      max(-lowest, 0.0) / allowance.for_species(need.species, max(first, final.abs()))
    }

    worst = max(worst, error)
  }

  worst
}

// Returns bounds on a concentration once a step is under way, which are the least and the greatest
// of its cubic's Bezier points. Each liter grows by `added_liters` during the step.
fn path_bounds(first: F64, final: F64, curve: Curve, added_liters: F64) -> (F64, F64) {
  undiluted = final * (1.0 + added_liters)
  early = (2.0 * first + undiluted + curve.bend) / (3.0 + added_liters)
  late = (first + 2.0 * undiluted + curve.bend + curve.twist) / (3.0 + 2.0 * added_liters)
  (min(min(early, late), final), max(max(early, late), final))
}

// Above its last trace, a rationed reactant drives a reaction faster than its rate law allows.
fn excess_error(highest: F64, turnover: F64, tolerance: Tolerance) -> F64 {
  if highest <= last_trace { return 0.0 }
  turnover * (1.0 - last_trace / highest) / (tolerance.absolute + tolerance.relative * turnover)
}

// Two scarce reactants of one reaction, or of a cycle, have columns so large and so alike that a
// pivot cancels to nothing, even in a tiny step. This keeps it clear of rounding, and refining the
// solution makes up for it.
pub fn pad_diagonals(edit matrix: [List<Entry>], scarce: Set<Size>) {
  for species in scarce {
    edit row = matrix[species]
    diagonal = row.sum(entry => if entry.column == species { entry.value } else { 0.0 })
    row.push(Entry { column: species, value: padding * diagonal })
  }
}

// A scarce reactant is far below any tolerance, so a correction to it is judged by how far it moves
// the reactions. The padding swallows its share of that, which could otherwise be all of a slow
// supply. No refinement gets below the rounding in the rationed rates.
pub fn rations_are_settled(
  system: StageSystem,
  scarce: Set<Size>,
  correction: [F64],
  increment: [F64],
  tolerance: Tolerance,
) -> Bool {
  if scarce.is_empty() { return true }
  weight = system.weight()
  start = system.start.concentrations[..]
  var moved = List.filled(system.kinetics.changes.size, 0.0)
  var allowed = List.filled(moved.size, negligible_share * tolerance.absolute / padding)
  for Partial { reaction, species, value } in system.derivatives.by_concentration {
    if not scarce.has(species) { continue }
    amount = max(start[species], increment[species].abs())
    moved[reaction] += weight * value * correction[species]
    allowed[reaction] += rate_rounding * weight * value.abs() * amount
  }

  worst_ratio(moved, at => allowed[at]) <= 1.0
}

// Near zero, a reactant that isn't scarce can be the small difference of large amounts, whose
// rounding no shorter step would remove. This returns how far that rounding can move each value in
// a step.
pub fn noise(system: StageSystem, scarce: Set<Size>, tolerance: Tolerance) -> Noise {
  kinetics = system.kinetics
  amounts = system.start.concentrations
  var total = Noise {
    concentrations: List.filled(amounts.size, 0.0),
    extents: List.filled(kinetics.changes.size, 0.0),
  }

  var above_corner = Set<Size>()
  for need in kinetics.needs {
    if not scarce.has(need.species) { above_corner.add(need.species) }
  }

  if above_corner.is_empty() { return total }
  weight = system.weight()
  for reaction, rate in kinetics.gross_rates(amounts, system.step.ramp.start_kelvin) {
    rounding = rate_rounding * rate * system.step.seconds
    changes = kinetics.changes[reaction]
    is_felt = changes.any(
      change => above_corner.has(change.species)
        and rounding > negligible_share * tolerance.relative * amounts[change.species]
    )
    if not is_felt { continue }

    // Fast reactions undo most of it, and pass some on to other species.
    var pushed = List.filled(amounts.size, 0.0)
    for change in changes { pushed[change.species] = change.moles * rounding }
    moved = system.factors.solve(pushed)
    for species, amount in moved { total.concentrations[species] += amount.abs() }
    for partial in system.derivatives.by_concentration {
      total.extents[partial.reaction] += (weight * partial.value * moved[partial.species]).abs()
    }
  }

  total
}
