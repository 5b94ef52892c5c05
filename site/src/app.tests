// The whole page at random. Each subject's own tests are in a file beside this one.
import test_tabs
import ./rules/letters { bowl_of, letters }
import ./visitor { arrive, arrive_at }

with test_tabs

test "clicking about at random breaks nothing" {
  set_time_limit(180s)
  tab = arrive()
  tab.run_random_steps(80)
}

test "nor does it in a full bowl with a full deep" {
  set_time_limit(180s)
  tab = arrive_at(bowl_of(letters("A B C D E F G H I"), deep: letters("R S T U V W X Y Z")))
  tab.click("A")
  tab.run_random_steps(20)
  tab.reload()
  tab.click("The deep")
  tab.run_random_steps(20)
}
