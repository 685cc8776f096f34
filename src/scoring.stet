// Turns a prediction and its outcome into an error.

// An exact amount, to three decimal places, in the same unit as the predictions.
pub type Amount = Decimal(3)

// The size of one error, in thousandths. Much above this range, a float can't hold thousandths.
pub type Thousandths = Int where 0 <= it <= 1_000_000_000_000_000

// The most that one case's error may count as, in the same unit as the predictions.
pub type ErrorCap = F64 where 0.001 <= it <= 1.0e12

// What one case says about the model. A missing outcome has no error, not even one of zero.
pub type Score = missing | exact(Thousandths) | capped(Thousandths)

// A case as the claims know it. The code only keeps tallies.
pub data Case { number: Size, score: Score, category: Text }

// Why a case was refused.
pub type BadCase = prediction_not_finite | actual_not_finite

pub BadCase is Shown {
  fn text(self) -> Text {
    match self {
      :prediction_not_finite => "the prediction isn't a finite number"
      :actual_not_finite =>
        "the actual outcome isn't a finite number (leave it out if it's missing)"
    }
  }
}

pub fn score(prediction: F64, actual: F64?, cap: ErrorCap) -> Score fails BadCase {
  claim never panics
  claim fails == (not prediction.is_finite() or (actual is some(x) and not x.is_finite()))
  claim if succeeds { (result is :missing) == (actual is none) }

  // The error is the distance between the two numbers, unless that's above the cap.
  claim if succeeds and actual is some(x) {
    distance = (prediction - x).abs()
    match result {
      :exact(error) => distance <= cap and is_nearest(error, distance)
      :capped(error) => distance > cap and is_nearest(error, cap)
      :missing => false
    }
  }

  // No outcome, however wild, counts for more than the cap.
  claim if succeeds and result is :exact(error) | :capped(error) {
    (cap * 1000.0).round().to_int() is some(most) and error <= most
  }

  if not prediction.is_finite() { fail :prediction_not_finite }
  outcome = actual else return :missing
  if not outcome.is_finite() { fail :actual_not_finite }

  error = (prediction - outcome).abs()
  prove if error <= cap { 0.0 <= error * 1000.0 <= cap * 1000.0 <= 1.0e15 }
  proof rounding_keeps_order(error * 1000.0, cap * 1000.0)
  if error > cap { :capped(to_thousandths(cap)) } else { :exact(to_thousandths(error)) }
}

// Says that `error` is the whole number of thousandths that's nearest to `amount`.
spec fn is_nearest(error: Thousandths, amount: F64) -> Bool {
  (amount * 1000.0).round().to_int() == error
}

fn to_thousandths(error: F64) -> Thousandths {
  (error * 1000.0).round().to_int() else panic("an error that's within the cap is finite")
}

proof fn rounding_keeps_order(a: F64, b: F64) {
  claim if 0.0 <= a <= b <= 1.0e15 {
    a.round().to_int() is some(low) and b.round().to_int() is some(high) and low <= high
  }
}
