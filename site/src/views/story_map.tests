import test_tabs { BrowserTab, css }
import ../helpers { asked, save_the_mentor, settle }

with test_tabs

// How many columns have a cell with this class in this lane. Nessa's is 1, and Orrin's is 2.
fn cells(tab: BrowserTab, lane: Int, class: Str) -> Int {
  tab.count(css(".stop .cell:nth-child({lane}){class}"))
}

test "the map draws who lives, who's in each scene and who has the thread" {
  set_time_limit(120s)
  tab = save_the_mentor()
  expect cells(tab, 2, ".to-carrying") == 24 and cells(tab, 1, ".to-carrying") == 0
  expect cells(tab, 2, " i") == 4

  // Tobit dies in the sixteenth scene, having known about the heir since the second.
  expect cells(tab, 6, ".to-dead") == 9 and cells(tab, 6, ".from-dead") == 8
  tab.type("Thread to follow", "Who knows who the lost heir is")
  expect cells(tab, 6, ".to-carrying") == 14
}

test "an arc runs from the cause to the scene in question, past any new scenes" {
  set_time_limit(120s)
  tab = save_the_mentor()
  expect tab.attribute(css(".arcs .current"), "d") == "M65 60C65 36 75 36 75 60"
  settle(tab, ["Supply another cause"])
  expect tab.count(css(".stop")) == 25
  expect tab.attribute(css(".arcs .current"), "d") == "M65 60C65 28 95 28 95 60"
  tab.click("The eel fleet: As written")
  expect asked(tab) == "The eel fleet"
}
