fn message(problem: Problem) -> Text { "{problem}" }

test message {
  :not_symmetric(2, 0)             => "entry [2][0] differs from entry [0][2]"
  :bad_size(-3)                    => "can't make a matrix or a block of -3 variables"
  :bad_concentration(-0.5)         => "the concentration is -0.5, but must be positive and finite"
  :bad_degrees(0)                  => "the degrees of freedom are 0, but must be at least 1"
  :not_square(2)                   => "the matrix isn't square: row 2 has the wrong length"
  :not_finite(0, 3)                => "entry [0][3] isn't a finite number"
  :diagonal_not_one(2)             => "entry [2][2] is on the diagonal, but isn't 1"
  :correlation_out_of_range(3, 1)  => "entry [3][1] gives a correlation outside -1 to 1, or for a repair, outside -2 to 2"
  :negative_eigenvalue(2)          => "eigenvalue [2] is negative"
  :eigenvalue_not_finite(2)        => "eigenvalue [2] isn't a finite number"
  :negative_deviation(2)           => "standard deviation [2] is negative"
  :bad_variance(2)                 => "variance [2] must be 0, or between about 2.2e-308 and 1.8e308"
  :wrong_count(2, 3)               => "a list has 2 items, but needs 3"
  :wrong_total(2.5, 3)             => "the eigenvalues add up to 2.5, but must add up to 3"
  :not_positive_semidefinite(-0.5) => "no data could have these correlations: they have an eigenvalue of -0.5"
  :bad_floor(1.5)                  => "the floor is 1.5, but must be from 0 to 1"
  :bad_pair(0, 3)                  => "can't hold entry [0][3]: it's outside the table or on its diagonal"
  :cannot_hold                     => "the held entries leave no room for a valid matrix with this floor, or too little to find an answer"
  :bad_decimals(16)                => "can't round to 16 decimals: it must be from 1 to 15"
  :cannot_round(-0.5)              => "rounding would leave an eigenvalue of -0.5: repair the matrix with a floor first"
}
