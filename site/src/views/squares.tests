import test_tabs { BrowserTab, wait }
import ../helpers/player { news, open_map, pulls, square }

with test_tabs

type Gesture = click | double_click | tap | enter | held_enter | space

fn choose(tab: BrowserTab, target: Str, gesture: Gesture) {
  match gesture {
    :click => tab.click(target)
    :double_click => tab.double_click(target)
    :tap => tab.tap(target)
    :enter => tab.press_in(target, "enter")
    :held_enter => {
      tab.focus(target)
      tab.key_down("enter")
      tab.key_repeat("enter")
      tab.key_up("enter")
    }
    :space => tab.press_in(target, "space")
  }
}

test "each way of choosing a tile makes just one pull, with or without the animation" {
  set_time_limit(120s)
  gesture = each(Gesture.all)
  tab = open_map(2)
  tab.set_reduced_motion(each(false, true))

  // Track that can be pulled slides into this square, and then a station, which can't.
  for count in ["1", "2"] {
    choose(tab, square("d2"), gesture)
    wait(3s)
    expect pulls(tab) == count and news(tab) == "The train ran 1 tile."
  }
}
