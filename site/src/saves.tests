// What the browser keeps, and what happens when it can't.
import test_tabs
import ./player { fly_again, idle_until_dusk, start_over }
import ./stored { open_saved }

with test_tabs

test "the saved season counts flying again and starting over, under the names that it always had" {
  set_time_limit(5m)
  tab = open_saved([(40, 30)], year: 2)
  idle_until_dusk(tab)
  fly_again(tab)
  day_1 = `{"dockings":9,"sipped":120,"burned":50,"pip":40,"fig":30,"carried":15,"pollinated":[]}`
  expect tab.stored(:local, "season")
    == `{"entries":[` + day_1 + `],"year":2,"has_gone_back":true,"restarts":0,"times_gone_back":1}`

  start_over(tab)
  expect tab.stored(:local, "season")
    == `{"entries":[],"year":2,"has_gone_back":false,"restarts":1,"times_gone_back":0}`
}
