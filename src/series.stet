// Sums up lists of distances, for the search for rows and plants.

// Of two middle values, this takes the greater. It returns none for an empty list.
pub fn upper_median(values: [F64]) -> F64? { upper_median_by(values, it => it) }

pub fn upper_median_by<T: Plain>(items: [T], key: fn(T) -> F64) -> T? {
  items.sorted_by(key).get(items.size / 2)
}

// Of two middle values, this takes the lesser.
pub fn lower_median(values: [F64]) -> F64? { values.sorted_by(it => it).get((values.size - 1) / 2) }

// Lists the distance from each position to the next.
pub fn gaps_between(positions: [F64]) -> List<F64> {
  List.filled_by(max(positions.size - 1, 0), index => positions[index + 1] - positions[index])
}
