// What "Ride it again" says, and what it leaves alone.
import test_tabs { becomes_true, css, wait }
import ./helpers/playing { finish, open_at_halt, ride_to_halt, stored_logbook }

with test_tabs

test "a replay tracks the cellar to the last halt, and changes no score" {
  tab = open_at_halt()
  finish(tab, -122, 15, 10)
  (results, saved) = (tab.texts(css(".results")), stored_logbook(tab))
  tab.click("Ride it again")

  // The foot of the shaft is 3.01 m on from the hole, and 6.91 m below it.
  expect tab.texts(css(".replay p")) == ["The cellar is straight behind and 66° up, 8 m away."]
  at_the_halt = "The cellar is 98° left and 19° up, 18 m away."
  expect becomes_true(20s, () => tab.texts(css(".replay p")) == [at_the_halt])
  tab.click("Results")
  expect tab.texts(css(".results")) == results and stored_logbook(tab) == saved
}

test "leaving a paused replay doesn't pause the next trip" {
  tab = open_at_halt()
  finish(tab, 0, 0, 10)
  tab.click("Ride it again")
  tab.click("Pause")
  wait(5s)
  expect tab.has_text(css(".replay p"), "straight behind and 66° up")
  tab.click("Results")
  tab.click("Try a new cave")
  ride_to_halt(tab)
}
