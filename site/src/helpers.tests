// Steps that the page tests share. samples.tests has the noises and moves.
import json
import test_tabs { BrowserTab, css, open_blank_tab, wait }
import ./game { Move }
import ./rescue { Rescue }
import ./saving { rules_mark }

pub const storage_key = "dog-next-to-construction"

// Opens the page on a saved game, so that the test knows which accidents will happen.
pub fn open_game(rescue: Rescue, seed: u32, moves: List<Move> = []) -> BrowserTab {
  open_saved(saved_text(rescue, seed, moves))
}

pub fn open_saved(text: Str, browser: Str = "tab") -> BrowserTab {
  tab = open_blank_tab(browser: browser)
  tab.store(:local, storage_key, text)
  tab.visit("/")
  tab
}

// Saves a game as another tab would while this one is frozen, so that it doesn't hear of it.
pub fn save_unheard(tab: BrowserTab, rescue: Rescue, seed: u32, moves: List<Move>) {
  tab.store(:local, storage_key, saved_text(rescue, seed, moves), is_heard: false)
}

fn saved_text(rescue: Rescue, seed: u32, moves: List<Move>) -> Text {
  adoption =
    json.fill(`{"rescue": ?, "seed": ?, "moves": ?, "rules": ?}`, rescue, seed, moves, rules_mark)
  "\{\"adoption\": {adoption}}"
}

// Presses a button, and watches him until the page takes moves again.
pub fn press(tab: BrowserTab, button: Str) {
  tab.click(button)
  wait(2s)
}

pub fn choose(tab: BrowserTab, what: Str, how: Str, place: Str) {
  for choice in [what, how, place] { tab.click(choice) }
}

pub fn signs(tab: BrowserTab) -> List<Text> { tab.texts(css(".signs strong")) }

// How he took each noise in the diary.
pub fn verdicts(tab: BrowserTab) -> List<Text> { tab.texts(css(".diary .verdict")) }

pub fn text_of(tab: BrowserTab, selector: Str) -> Text { tab.texts(css(selector)).join(" | ") }
