import test_tabs { BrowserTab, open_tab, wait }
import ../helpers { open_game, open_saved, press, storage_key, text_of }

with test_tabs

const unmarked_save = `{"adoption":{"rescue":"pepper","seed":2,"moves":[{"practice":{"depth":3,"suddenness":5,"distance":0}},"settle","next_day"]}}`
const one_morning_save = `{"adoption":{"rescue":"pepper","seed":7,"moves":["settle","next_day"],"rules":"c17c5a15bb733781"}}`
const later_save = `{"adoption": {"rescue": "pepper", "seed": 2, "rules": "later", "toy": "ball"}}`
const different_rules = "Your saved game was played under different rules, so it can't be opened. Taking a dog home will replace it."
const cant_be_read = "Your saved game can't be read. Taking a dog home will replace it."

// Each save that isn't opened, and what the shelter says of it.
fn refused_save() -> (Text, Text) {
  each(
    (unmarked_save, different_rules),
    (one_morning_save, different_rules),
    (later_save, different_rules),
    ("not a game", cant_be_read),
    ("", cant_be_read),
    (`{"adoption": {"rescue": "wolf"}}`, cant_be_read),
    (`{"dog": "moss"}`, cant_be_read),
  )
}

fn stored(tab: BrowserTab) -> Text? { tab.stored(:local, storage_key) }

fn is_a_plain_shelter(tab: BrowserTab) -> Bool {
  tab.is_visible("Take Moss home") and not tab.screen().contains("saved game")
}

test "a save that isn't opened is explained, and left as it is until a dog is taken home" {
  (save, explanation) = refused_save()
  tab = open_saved(save)
  for _ in 0..2 {
    wait(2s)
    expect text_of(tab, ".refusal") == explanation and stored(tab) == save
    tab.reload()
  }

  press(tab, "Take Moss home")
  for _ in 0..2 {
    expect text_of(tab, ".today") == "Monday, March 1"
    expect text_of(tab, ".diary h2") == "Moss's diary" and text_of(tab, ".total") == "0 noises"
    tab.reload()
  }

  for button in ["Start again", "Erase and start again"] { press(tab, button) }
  expect is_a_plain_shelter(tab)
}

test "the shelter says nothing of a save on a first visit, or after starting again" {
  tab = open_tab("/")
  expect is_a_plain_shelter(tab)
  for button in ["Take Moss home", "Start again", "Erase and start again"] { press(tab, button) }
  expect is_a_plain_shelter(tab)
  tab.reload()
  expect is_a_plain_shelter(tab)

  // This is what starting again left before saves were marked.
  expect is_a_plain_shelter(open_saved("\{}"))
}

test "a tab that still shows a save that isn't opened can't replace the game begun over it" {
  (save, explanation) = refused_save()

  // The second is in a browser of its own, so that it hears nothing from the first.
  (first, second) = (open_saved(save), open_saved(save, browser: "frozen"))
  for button in ["Take Moss home", "Make the noise"] { press(first, button) }
  second.store(:local, storage_key, stored(first), is_heard: false)
  expect text_of(second, ".refusal") == explanation
  press(second, "Take Pepper home")
  expect text_of(second, ".diary h2") == "Moss's diary" and text_of(second, ".total") == "1 noise"
  expect stored(second) == stored(first)
}

test "a move or an erasure leaves alone a save that has taken the game's place" {
  (save, explanation) = refused_save()
  tab = open_game(:pepper, 2)
  if each(true, false) {
    tab.store(:local, storage_key, save, is_heard: false)
    press(tab, "End the day")
  } else {
    tab.click("Start again")
    tab.store(:local, storage_key, save, is_heard: each(true, false))
    press(tab, "Erase and start again")
  }

  expect text_of(tab, ".refusal") == explanation and stored(tab) == save
}

test "a new game can be played over a save that the browser has no room to replace" {
  (save, _) = refused_save()
  tab = open_saved(save)
  tab.set_storage_full(true)
  for button in ["Take Moss home", "Make the noise", "Make the noise"] { press(tab, button) }
  expect text_of(tab, ".diary h2") == "Moss's diary" and text_of(tab, ".total") == "2 noises"
}

test "the shelter follows what another tab does to the save" {
  tab = open_tab("/")
  for (save, explanation) in [
    ("not a game", cant_be_read),
    ("\{}", ""),
    (unmarked_save, different_rules),
    ("not a game", cant_be_read),
  ] {
    tab.store(:local, storage_key, save)
    expect text_of(tab, ".refusal") == explanation
  }

  press(open_tab("/"), "Take Moss home")
  expect text_of(tab, ".diary h2") == "Moss's diary"
}

test "a saved game that can't be read leads back to the shelter" {
  tab = open_tab("/")
  tab.store(:local, storage_key, `{"adoption": {"rescue": "wolf"}}`)
  tab.reload()
  tab.click("Take Moss home")
  expect text_of(tab, ".today") == "Monday, March 1"
}
