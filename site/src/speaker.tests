import test_tabs
import ./helpers { choose, open_game, press, save_unheard, signs, text_of }
import ./noise { Noise }
import ./samples { end_days, hum, slam }
import ./voice { voice_of }

data SilentSpeaker {}

SilentSpeaker is Speaker {
  fn sound(self, _voice: Voice, _delay: Duration) {}

  fn silence(self) {}
}

test "a deeper noise is lower, a more sudden one rises faster, and a further one is quieter" (
  noise: Noise,
) {
  voice = voice_of(noise)
  if noise.depth < 5 {
    expect voice_of(Noise { ..noise, depth: noise.depth + 1 }).pitch < voice.pitch
  }

  if noise.suddenness < 5 {
    expect voice_of(Noise { ..noise, suddenness: noise.suddenness + 1 }).rise < voice.rise
  }

  if noise.distance < 3 {
    expect voice_of(Noise { ..noise, distance: noise.distance + 1 }).volume < voice.volume
  }

  // The overtones together mustn't overload the speaker.
  expect List.filled_by(overtones.size, i => voice.volume / F64(i + 1)).sum() < 1.0
}

test "nothing sounds until sound is on, and then just what he hears"
    with test_tabs, Speaker = SilentSpeaker {} {
  tab = open_game(:pepper, 2)
  press(tab, "Make the noise")
  tab.click("Sound")
  choose(tab, "Oak drawer", "Slid", "Far off")
  for button in ["Make the noise", "Let him settle", "End the day", "End the day"] {
    press(tab, button)
  }

  tab.click("Sound")
  press(tab, "Make the noise")
  kettle = Noise(0, 1, 2)
  expect Speaker.sound.calls.map(call => call.args.voice)
    == [voice_of(Noise(3, 1, 3)), voice_of(kettle)]
}

test "an accident sounds first, and then the machine" with test_tabs, Speaker = SilentSpeaker {} {
  tab = open_game(:pepper, 7, end_days(4))
  tab.click("Sound")
  press(tab, "End the day")
  (bottles, generator) = (Noise(1, 4, 3), Noise(4, 1, 1))
  expect Speaker.sound.calls.map(call => (call.args.voice, call.args.delay))
    == [(voice_of(bottles), 0s), (voice_of(generator), 1s)]
}

test "keeping going sounds each noise, a second apart" with test_tabs, Speaker = SilentSpeaker {} {
  tab = open_game(:pepper, 7, [:settle])
  choose(tab, "Teapot lid", "Swirled", "Close by")
  tab.click("Sound")
  press(tab, "Keep going")
  expect text_of(tab, ".diary .verdict") == "Watchful | Curious | Slept"
  expect signs(tab)[2] == "Gobbles his treat"
  lid = voice_of(Noise(0, 1, 1))
  expect Speaker.sound.calls.map(call => (call.args.voice, call.args.delay))
    == [(lid, 0s), (lid, 1s), (lid, 2s)]
}

test "moving his bed makes no sound, and the next morning's is as he hears it"
    with test_tabs, Speaker = SilentSpeaker {} {
  tab = open_game(:pepper, 7, [:practice(slam)])
  tab.click("Sound")
  for button in ["Move his bed", "End the day"] { press(tab, button) }
  washer = Noise(4, 1, 1)
  expect Speaker.sound.calls.map(call => call.args.voice) == [voice_of(washer)]
}

test "a move that's refused makes no sound" with test_tabs, Speaker = SilentSpeaker {} {
  tab = open_game(:pepper, 2)
  tab.click("Sound")
  save_unheard(tab, :pepper, 2, [:practice(hum)])
  press(tab, "Make the noise")
  expect tab.is_visible("3 turns left") and Speaker.sound.calls.is_empty()
}

test "a reload turns the sound off, and sets up the noise that was made last"
    with test_tabs, Speaker = SilentSpeaker {} {
  tab = open_game(:biscuit, 7)
  tab.click("Sound")
  choose(tab, "Teapot lid", "Slid", "Beside him")
  press(tab, "Keep going")
  choose(tab, "Oak drawer", "Slammed", "Far off")
  expect tab.attribute("Sound", "aria-pressed") == "true"
  tab.reload()
  expect tab.attribute("Sound", "aria-pressed") == "false"
  expect text_of(tab, ".forecast") == "Teapot lid, slid, beside him: Rested, he'd sleep through it."
}

test "the real speaker plays in a browser, and again after it's been silenced" with test_tabs {
  tab = open_game(:pepper, 2)
  tab.click("Sound")
  press(tab, "Make the noise")
  expect tab.is_visible("3 turns left")
  for button in ["Sound", "Sound", "Make the noise"] { press(tab, button) }
  expect tab.is_visible("2 turns left")
}
