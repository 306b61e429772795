import test_tabs
import ./steps { at_first_fork }

with test_tabs

test "nothing that's pressed at a fork breaks the page" {
  set_time_limit(3m)
  at_first_fork().run_random_steps(30)
}
