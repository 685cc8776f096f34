// Turns a prediction and its outcome into an error.

// An exact amount, to three decimal places, in the same unit as the predictions.
pub type Amount = Decimal(3)

// The size of one error, in thousandths. Much above this range, a float can't hold thousandths.
pub type Thousandths = Int where 0 <= it <= 1_000_000_000_000_000

// The most that one case's error may count as, in the same unit as the predictions.
pub type ErrorCap = F64 where 0.001 <= it <= 1.0e12

// What one case says about the model. A missing outcome has no error, not even one of zero.
pub type Score = missing | exact(Thousandths) | capped(Thousandths)

// Why a case was refused.
pub type BadCase = prediction_not_finite | actual_not_finite

pub BadCase is Shown {
  fn text(self) -> Text {
    match self {
      :prediction_not_finite => "the prediction isn't a finite number"
      :actual_not_finite =>
        "the actual outcome isn't a finite number (leave it out if it's missing)"
    }
  }
}

pub fn score(prediction: F64, actual: F64?, cap: ErrorCap) -> Score fails BadCase {
  claim fails == (not prediction.is_finite() or (actual is some(x) and not x.is_finite()))
  claim if succeeds { (result is :missing) == (actual is none) }

  if not prediction.is_finite() { fail :prediction_not_finite }
  outcome = actual else return :missing
  if not outcome.is_finite() { fail :actual_not_finite }

  error = (prediction - outcome).abs()
  if error > cap { :capped(to_thousandths(cap)) } else { :exact(to_thousandths(error)) }
}

fn to_thousandths(error: F64) -> Thousandths {
  (error * 1000.0).round().to_int() else panic("an error that's within the cap is finite")
}
