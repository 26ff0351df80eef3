// Homemade maps, as they're opened by their addresses, played and sent on.
import test_tabs { css, open_tab, wait }
import ../design { Design }
import ../helpers/maker { draw_little_map, drawn, first_draft, open_workshop }
import ../helpers/player {
  best, heading, is_helped_win, is_hinted, labels_and_arrows, news, open_hurried, pull, pulls,
  says_helped,
}
import ../helpers/samples {
  address_of, alder, copy_of_map, crowded_map, drawn_on, little_link, little_map, straight,
}
import ../helpers/saved { journeys_key, progress_key }

with test_tabs

const bad_link = "That link doesn't hold a map that can be played."

test "a homemade map earns stars on its card, but keeps no best and finishes none of the twelve" {
  tab = open_hurried("/?homemade={little_link}")
  expect heading(tab) == ["Homemade", "My map", "2"]
  pull(tab, "c1 e5")
  expect tab.count(css(".arrival .lit")) == 3 and best(tab) is none
  expect tab.count(css("nav .finished, nav [aria-current]")) == 0
  expect tab.stored(:local, progress_key) is none
  expect tab.stored(:local, journeys_key) is none
}

test "a map that takes one pull says so, however it's won" {
  tab = open_hurried(address_of(drawn_on(little_map(), "d3", alder)))
  pull(tab, "c1")
  expect tab.texts(css(".verdict")) == ["1 pull, and it can't be done in fewer."]
  tab.click("Show me")
  wait(10s)
  expect tab.texts(css(".verdict")) == ["The recorded journey takes 1 pull."]
  tab.click("Now you try")
  tab.click("Hint")
  pull(tab, "c1")
  expect tab.texts(css(".verdict")) == ["1 pull, with help. Play it again on your own for stars."]
}

test "Show me plays a shortest journey" {
  var turned = copy_of_map(3)
  turned.turn(5)
  tab = open_hurried(address_of(turned))
  tab.click("Show me")
  wait(30s)
  expect tab.texts(css(".verdict")) == ["The recorded journey takes 5 pulls."]
}

test "a link that's damaged, or fails a check, opens the first map and says so" {
  set_time_limit(120s)
  tab = open_tab(
    each(
      "/?homemade={little_link[..35]}",
      "/?homemade=",
      "/?homemade",
      "/?map=3&homemade=%ff",
      address_of(Design.first()),
      address_of(drawn_on(little_map(), "b3", :bridge)),
      address_of(drawn_on(little_map(), "c3", straight)),
      address_of(drawn_on(little_map(), "e5", :ground(:meadow))),
      address_of(crowded_map("a6")),
    )
  )
  expect heading(tab) == ["Map 1 of 12", "First Light", "2"]
  expect news(tab) == bad_link and tab.address() == "/?map=1"
}

test "a bad link leads to the first unfinished map, with its journey as it was left" {
  tab = open_hurried("/")
  pull(tab, "c2 e5")
  tab.click("Next map")
  pull(tab, "e1")
  tab.visit("/?homemade=x")
  expect heading(tab)[0] == "Map 2 of 12" and pulls(tab) == "1" and news(tab) == bad_link
  tab.reload()
  expect news(tab) == "The train is where you left it."
}

test "each homemade map keeps its own journey and help, and any difference makes another map" {
  var renamed = little_map(), turned = little_map()
  renamed.name = "My map "
  turned.turn(5)
  other = each(drawn_on(little_map(), "g6", :ground(:wood)), renamed, turned)
  tab = open_hurried("/?homemade={little_link}")
  pull(tab, "c1")
  tab.click("Hint")
  expect is_hinted(tab, "e5")
  tab.reload()
  expect pulls(tab) == "1" and says_helped(tab)
  tab.visit(address_of(other))
  expect heading(tab)[0] == "Homemade" and pulls(tab) == "0" and not says_helped(tab)
  tab.press("r")

  // A blank name is "My map", so this is the first map again.
  tab.visit(address_of(little_map()))
  expect tab.address() == "/?homemade={little_link}" and pulls(tab) == "1" and says_helped(tab)
  pull(tab, "e5")
  expect is_helped_win(tab, 2)
}

test "a hint that gives up costs nothing" {
  set_time_limit(120s)

  // The one way over the lakes to Alder is the crossing on f4, and there are many other crossings.
  rows = "ZXXXXXX XXXXXXX HHmmmmm oooooXo mmmmmam XXXXXXX"
  tab = open_hurried("/?homemade=-{rows.replace(" ", "")}WWWWWWb3E1")
  expect heading(tab)[2] == "4"
  pull(tab, "f4")
  tab.click("Hint")
  expect news(tab) == "There are too many ways to try." and tab.count(css(".hinted")) == 0
  tab.reload()
  expect pulls(tab) == "1" and not says_helped(tab)
}

test "a link gives a friend the same map and name, and leaves their draft alone" {
  name = `<b>Tom & Zoë</b> #1? 50%`
  tab = open_workshop()
  draw_little_map(tab)
  tab.click("Turn row 2, which slides west")
  tab.type("Name", name)
  tab.click("Play it")
  tab.click("Copy link")
  expect tab.is_visible("The link is copied.")
  copied = tab.copied() else panic("it's copied")
  expect copied.starts_with("http") and copied.ends_with(tab.address())

  friend = open_tab(tab.address(), browser: "friend")
  expect labels_and_arrows(friend) == labels_and_arrows(tab)
    and heading(friend) == ["Homemade", name, "2"]
  friend.click("Make a map")
  expect drawn(friend) == first_draft and friend.value("Name") == ""
}
