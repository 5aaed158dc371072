// The inverse of a square matrix that starts as the identity and has one column replaced at a time.
//
// It's kept as the list of those replacements (the "product form"), so its memory grows with the
// work that's been done, and not with the square of the number of rows.

// One of the numbers in a column that aren't zero.
pub data Entry { row: Size, factor: F64 }

// The columns' numbers are at most 1, so anything this small is rounding error.
const negligible = 1e-14

data Replacement { row: Size, pivot: F64, others: List<Entry> }

pub type Inverse {
  replacements: List<Replacement> = [],

  // How many numbers it holds, which is about what it costs to solve with it.
  pub readonly size: Size = 0,
}

pub fn Inverse.identity() -> Inverse { Inverse {} }

// Replaces the matrix's column number `row`. The new column has to have been through `solve`, after
// which its number in that row can't be zero.
pub fn Inverse.replace_column(edit self, row: Size, solved: [F64]) {
  var others = List<Entry>()
  for other, factor in solved {
    if other != row and factor.abs() > negligible { others.push(Entry { row: other, factor }) }
  }

  @size += 1 + others.size
  @replacements.push(Replacement { row, pivot: solved[row], others })
}

// Multiplies the inverse by a column, in place.
pub fn Inverse.solve(self, edit column: [F64]) {
  for replacement in @replacements {
    if column[replacement.row] == 0.0 { continue }
    multiple = column[replacement.row] / replacement.pivot
    column[replacement.row] = multiple
    for entry in replacement.others { column[entry.row] -= entry.factor * multiple }
  }
}

// Multiplies a row by the inverse, in place.
pub fn Inverse.solve_row(self, edit row: [F64]) {
  for replacement in reverse @replacements {
    row[replacement.row] = (row[replacement.row] - dot(replacement.others, row)) / replacement.pivot
  }
}

pub fn dot(column: [Entry], row: [F64]) -> F64 {
  var sum = 0.0
  for entry in column { sum += entry.factor * row[entry.row] }
  sum
}

pub fn add_multiple(edit sum: [F64], column: [Entry], multiple: F64) {
  for entry in column { sum[entry.row] += entry.factor * multiple }
}
