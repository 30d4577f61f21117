// A test of the whole page. Those of each rule are in page_tests/.
import test_tabs

import ./page_tests/helpers { open_game }

with test_tabs

test "nothing that's clicked at random breaks the page" {
  set_time_limit(120s)
  open_game().run_random_steps(40)
}
