// What samples, voyages and ordeals have in common.
import kalman { Model, Step }
import random { Rng }

pub data Trial { model: Model, record: List<Step> }

pub fn weight(edit rng: Rng) -> F64 {
  if rng.chance(0.4) { 1.0 } else { 4.0 * rng.float() - 2.0 }
}

pub fn one_of(edit rng: Rng, choices: [F64]) -> F64 { choices[rng.below(choices.size)] }

pub fn dot(left: [F64], right: [F64]) -> F64 {
  List.filled_by(left.size, i => left[i] * right[i]).sum()
}
