// Runs the checks of speed that need an optimized build and a real clock. They run one at a time,
// so that they don't slow each other down. The .tests files in speed/ rely on a test's own limits
// instead, and `stet test` runs those.

import ./speed/exploring
import ./speed/history
import ./speed/margin_cost
import ./speed/rivals

fn main() {
  exploring.check_without_a_margin()
  exploring.check_with_a_margin()
  rivals.check_two_in_turn()
  margin_cost.check_drawn_problems()
  history.check_drawn_histories()
}
