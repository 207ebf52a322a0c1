// Why a request was refused. Positions count from 0.
pub type Problem = bad_size(Int) | bad_concentration(F64)

pub Problem is Shown {
  fn text(self) -> Text {
    match self {
      :bad_size(size) => "can't make a matrix or a block of {size} variables"
      :bad_concentration(value) => "the concentration is {value}, but must be positive and finite"
    }
  }
}
