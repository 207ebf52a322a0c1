fn message(problem: Problem) -> Text { "{problem}" }

test message {
  :not_symmetric(2, 0)             => "entry [2][0] differs from entry [0][2]"
  :wrong_count(2, 3)               => "a list has 2 items, but needs 3"
  :wrong_total(2.5, 3)             => "the eigenvalues add up to 2.5, but must add up to 3"
  :not_positive_semidefinite(-0.5) => "no data could have these correlations: they have an eigenvalue of -0.5"
}
