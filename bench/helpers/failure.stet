// Why a benchmark exits with 1. Each case holds the name of the load, or else says what to give.

pub type Failure =
  | too_slow(Text)
  | too_little_skipped(Text)
  | wrong_answer(Text)
  | bad_argument(Text)

pub Failure is Shown {
  fn text(self) -> Text {
    match self {
      :too_slow(title) => "{title}: it was too slow"
      :too_little_skipped(title) => "{title}: too little was skipped"
      :wrong_answer(title) => "{title}: the answer was wrong"
      :bad_argument(advice) => advice
    }
  }
}
