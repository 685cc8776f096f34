// What the caller chooses when it makes a detector.

import ./bound { Significance }
import ./cut { MinCases }
import ./places { Places, all_places }
import ./scoring { ErrorCap }

pub data Settings {
  // A larger error counts as this much, which limits what a wild outcome can hide. Choose
  // the error beyond which a prediction is simply useless, in the same unit as the predictions.
  error_cap: ErrorCap,
  // The fewest cases with known outcomes on each side of a notice. A change has to last about this
  // long to be reported.
  min_cases: MinCases = 200,
  // About how likely noise alone may be to look like a change. A lower value needs more evidence.
  significance: Significance = 0.002,
  // The most categories to watch, each on its own. Above 0, push cases with `push_and_watch`.
  max_watched: u64 = 0,
  // How many decimal places each amount in a notice is rounded to, from 0 to 3. A change isn't
  // reported while its two means round to the same amount.
  decimal_places: Places = all_places,
}
