// Why a request was refused. Positions count from 0.
pub type Problem =
  | bad_size(Int)
  | bad_concentration(F64)
  | bad_degrees(Int)
  // How many deviations or rows of levels were given, and how many were needed.
  | wrong_count(Int, Int)
  // This row's length isn't the number of rows.
  | not_square(Int)
  // This case and the next three say where the entry is, by row and column.
  | not_finite(Int, Int)
  | not_symmetric(Int, Int)
  | diagonal_not_one(Int)
  // A repair allows -2 to 2, and everything else -1 to 1.
  | correlation_out_of_range(Int, Int)
  // No data could have all of these correlations at once. This is their smallest eigenvalue.
  | not_positive_semidefinite(F64)
  | negative_eigenvalue(Int)
  | eigenvalue_not_finite(Int)
  // What the eigenvalues add up to, and what they should.
  | wrong_total(F64, Int)
  | negative_deviation(Int)
  // This variable's variance is neither 0 nor between about 2.2e-308 and 1.8e308.
  | bad_variance(Int)
  // A repair's floor isn't a number from 0 to 1.
  | bad_floor(F64)
  // This pair, as it was given, is outside the table or on its diagonal.
  | bad_pair(Int, Int)
  // No valid matrix has both the held entries and the floor, or only barely.
  | cannot_hold
  // The number of decimals to round to isn't from 1 to 15.
  | bad_decimals(Int)
  // The rounded entries wouldn't be a valid matrix. This is their smallest eigenvalue.
  | cannot_round(F64)

pub Problem is Shown {
  fn text(self) -> Text {
    match self {
      :bad_size(size) => "can't make a matrix or a block of {size} variables"
      :bad_concentration(value) => "the concentration is {value}, but must be positive and finite"
      :bad_degrees(degrees) => "the degrees of freedom are {degrees}, but must be at least 1"
      :wrong_count(given, needed) => "a list has {given} items, but needs {needed}"
      :not_square(i) => "the matrix isn't square: row {i} has the wrong length"
      :not_finite(i, j) => "entry [{i}][{j}] isn't a finite number"
      :not_symmetric(i, j) => "entry [{i}][{j}] differs from entry [{j}][{i}]"
      :diagonal_not_one(i) => "entry [{i}][{i}] is on the diagonal, but isn't 1"
      :correlation_out_of_range(i, j) =>
        "entry [{i}][{j}] gives a correlation outside -1 to 1, or for a repair, outside -2 to 2"
      :not_positive_semidefinite(smallest) =>
        "no data could have these correlations: they have an eigenvalue of {smallest}"
      :negative_eigenvalue(i) => "eigenvalue [{i}] is negative"
      :eigenvalue_not_finite(i) => "eigenvalue [{i}] isn't a finite number"
      :wrong_total(total, size) => "the eigenvalues add up to {total}, but must add up to {size}"
      :negative_deviation(i) => "standard deviation [{i}] is negative"
      :bad_variance(i) => "variance [{i}] must be 0, or between about 2.2e-308 and 1.8e308"
      :bad_floor(floor) => "the floor is {floor}, but must be from 0 to 1"
      :bad_pair(i, j) => "can't hold entry [{i}][{j}]: it's outside the table or on its diagonal"
      :cannot_hold => "the held entries leave no room for a valid matrix with this floor, "
        + "or too little to find an answer"
      :bad_decimals(decimals) => "can't round to {decimals} decimals: it must be from 1 to 15"
      :cannot_round(smallest) =>
        "rounding would leave an eigenvalue of {smallest}: repair the matrix with a floor first"
    }
  }
}
