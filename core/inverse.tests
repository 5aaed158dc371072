import random

const rows = 5

fn unit(row: Size) -> List<F64> {
  List.filled_by(rows, i => if i == row { 1.0 } else { 0.0 })
}

fn is_near(a: [F64], b: [F64]) -> Bool {
  List.filled_by(rows, i => (a[i] - b[i]).abs()).all(gap => gap < 1e-9)
}

test "it stays the inverse as columns are replaced" {
  var rng = random.new(each(0..20)), inverse = Inverse.identity()
  var columns = List.filled_by(rows, row => unit(row))
  for _ in 0..12 {
    column = List.filled_by(rows, _ => if rng.chance(0.3) { 0.0 } else { rng.float() })
    var solved = copy column
    inverse.solve(edit solved)
    row = try solved.find_max_by(factor => factor.abs())
    if solved[row].abs() < 0.01 { continue }
    inverse.replace_column(row, solved)
    columns[row] = column
  }

  for at, column in columns {
    var solved = copy column
    inverse.solve(edit solved)
    expect is_near(solved, unit(at))

    var row = List.filled_by(rows, i => columns[i][at])
    inverse.solve_row(edit row)
    expect is_near(row, unit(at))
  }
}
