// Sums and averages that don't depend on the order of their values.
import sorted

pub fn median(values: [F64]) -> F64? { sorted.quantiles(values, [0.5]).map(found => found[0]) }

// Sums an amount over some stages. It goes from the least up, since otherwise the order of a
// report's list would decide how the sum is rounded.
pub fn add_up(values: [F64]) -> F64 { values.sorted_by(value => value).sum() }

pub fn mean(values: [F64]) -> F64? {
  if values.is_empty() { none } else { add_up(values) / F64(values.size) }
}
