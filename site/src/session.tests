import test_tabs { BrowserTab, css, open_tab, wait }
import ./helpers { choose, open_game, save_unheard, text_of }
import ./samples { end_days, slam }

with test_tabs

// The ways that a warning can come onto the screen of a page that's open.
type Arrival =
  | own_noise
  | kept_going
  | morning
  | other_tab
  | refused_move
  | refused_adoption
  | refused_erasure

// Gives a tab on which a warning has only just appeared.
fn just_warned(arrival: Arrival) -> BrowserTab {
  tab = match arrival {
    :refused_adoption => open_tab("/")
    :refused_erasure => open_game(:moss, 2)
    :morning => open_game(:biscuit, 1, end_days(14))
    else => open_game(:biscuit, 1)
  }

  if arrival is :refused_move | :refused_adoption | :refused_erasure {
    save_unheard(tab, :biscuit, 1, [:practice(slam)])
  }

  match arrival {
    :own_noise => slam_the_drawer(tab, "Make the noise")
    :kept_going => slam_the_drawer(tab, "Keep going")
    :other_tab => slam_the_drawer(open_tab("/"), "Make the noise")
    :morning | :refused_move => tab.click("End the day")
    :refused_adoption => tab.click("Take Moss home")
    :refused_erasure => for button in ["Start again", "Erase and start again"] { tab.click(button) }
  }

  tab
}

fn slam_the_drawer(tab: BrowserTab, button: Str) {
  choose(tab, "Oak drawer", "Slammed", "Beside him")
  tab.click(button)
}

test "however a warning arrives, no move is taken until there's been time to see it" {
  tab = just_warned(Arrival.all[each(0..Arrival.all.size)])
  turns = text_of(tab, ".turns")
  for _ in 0..4 {
    for button in ["Push on anyway", "Keep going"] { tab.press_in(button, "enter") }
    expect text_of(tab, ".turns") == turns
    expect tab.count(css(".moves [aria-disabled=true]")) == 5
    wait(400ms)
  }

  tab.press_in("Push on anyway", "enter")
  expect text_of(tab, ".turns") != turns
}
