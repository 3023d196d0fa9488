import test_tabs { BrowserTab, css, open_tab, wait }
import ./helpers { choose, open_game, press, save_unheard, signs, storage_key, text_of }
import ./samples { end_days, slam }

with test_tabs

// The ways that a warning can come onto the screen of a page that's open.
type Arrival =
  | own_noise
  | kept_going
  | morning
  | other_tab
  | refused_move
  | refused_adoption
  | refused_erasure

// Gives a tab on which a warning has only just appeared.
fn just_warned(arrival: Arrival) -> BrowserTab {
  tab = match arrival {
    :refused_adoption => open_tab("/")
    :refused_erasure => open_game(:moss, 2)
    :morning => open_game(:biscuit, 1, end_days(14))
    else => open_game(:biscuit, 1)
  }

  if arrival is :refused_move | :refused_adoption | :refused_erasure {
    save_unheard(tab, :biscuit, 1, [:practice(slam)])
  }

  match arrival {
    :own_noise => slam_the_drawer(tab, "Make the noise")
    :kept_going => slam_the_drawer(tab, "Keep going")
    :other_tab => slam_the_drawer(open_tab("/"), "Make the noise")
    :morning | :refused_move => tab.click("End the day")
    :refused_adoption => tab.click("Take Moss home")
    :refused_erasure => for button in ["Start again", "Erase and start again"] { tab.click(button) }
  }

  tab
}

fn slam_the_drawer(tab: BrowserTab, button: Str) {
  choose(tab, "Oak drawer", "Slammed", "Beside him")
  tab.click(button)
}

test "however a warning arrives, no move is taken until there's been time to see it" {
  tab = just_warned(Arrival.all[each(0..Arrival.all.size)])
  turns = text_of(tab, ".turns")
  for _ in 0..4 {
    for button in ["Push on anyway", "Keep going"] { tab.press_in(button, "enter") }
    expect text_of(tab, ".turns") == turns
    expect tab.count(css(".moves [aria-disabled=true]")) == 5
    wait(400ms)
  }

  tab.press_in("Push on anyway", "enter")
  expect text_of(tab, ".turns") != turns
}

test "a double click can't push past a warning, or skip a day" {
  tab = open_game(:biscuit, 1)
  choose(tab, "Oak drawer", "Slammed", "Beside him")
  tab.double_click("Make the noise")
  wait(1s)
  tab.press("enter")
  wait(2s)
  expect text_of(tab, ".turns") == "3 turns left" and signs(tab)[1] == "Tucked under"
  tab.double_click("End the day")
  expect text_of(tab, ".today") == "Wednesday, March 3"
}

test "on a phone, taking a dog home starts at the top, and a second tap costs no turn" {
  tab = open_tab("/")
  tab.resize(390, 700)
  tab.click("Take Moss home")
  expect tab.bounding_box(css("h1")).y >= 0.0 and tab.is_disabled("End the day")
  wait(1s)
  expect not tab.is_disabled("End the day")
}

test "each new game has accidents of its own" {
  tab = open_tab("/")
  press(tab, "Take Moss home")
  first = tab.stored(:local, storage_key) else panic("nothing was saved")
  for button in ["Start again", "Erase and start again", "Take Moss home"] { press(tab, button) }
  expect tab.stored(:local, storage_key) is some(second)
    and second.contains("seed")
    and second != first
}
