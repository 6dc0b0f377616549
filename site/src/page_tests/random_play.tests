// Random presses mustn't make the page panic or hang.
import test_tabs { open_tab }
import ./helpers { nell_3 }

with test_tabs

test "clicking about at random breaks nothing" {
  set_time_limit(120s)
  open_tab("/?sleeper={each("nell", "otto", "juno")}").run_random_steps(80)
}

test "clicking about at random around a jammed prop breaks nothing" {
  set_time_limit(120s)
  open_tab(nell_3).run_random_steps(80)
}
