import test_tabs { open_tab }

with test_tabs

test "random steps don't break the page" {
  set_time_limit(120s)
  open_tab("/").run_random_steps(80)
}
