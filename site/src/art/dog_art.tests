// Other tests read his classes, and it's the style sheet that turns those into signs. The guide
// draws all five reactions, in order from asleep to panic.
import test_tabs { BoundingBox, BrowserTab, css }
import ../helpers { open_game }

with test_tabs

// He keeps still, so that he can be measured.
fn open_guide() -> BrowserTab {
  tab = open_game(:biscuit, 1)
  tab.set_reduced_motion(true)
  tab.click("How to read him")
  tab
}

fn in_each_pose(tab: BrowserTab, part: Str) -> List<BoundingBox> {
  tab.bounding_boxes(css(".poses {part}"))
}

test "his ears hang, stand up, stick out, draw back and flatten" {
  tab = open_guide()
  [loose, pricked, sideways, back, flat] = in_each_pose(tab, ".head > .ear") else panic("no poses")
  heads = in_each_pose(tab, ".head > .fur")
  expect loose.y + loose.height > heads[0].y + heads[0].height / 2.0
  expect pricked.y + pricked.height < heads[1].y + heads[1].height / 2.0
  expect pricked.height > pricked.width and sideways.width > sideways.height
  expect sideways.y < heads[2].y

  // Both bad signs take his ears below the top of his head, and make them look smaller.
  expect back.y > heads[3].y and back.width > back.height and back.width < sideways.width
  expect flat.y > heads[4].y and flat.height > flat.width and flat.width < back.width
}

test "his tail lies low, goes up, sticks out, and is tucked under for both bad signs" {
  tab = open_guide()
  [resting, wagging, stiff, tucked, trembling] = in_each_pose(tab, ".tail") else panic("no poses")
  expect wagging.y < stiff.y < resting.y
  expect tucked.width < resting.width / 2.0 and trembling.width < resting.width / 2.0
  shows_tucked_tail =
    List.filled_by(5, i => tab.is_visible(css(".poses li:nth-child({i + 1}) .tucked-tail")))
  expect shows_tucked_tail == [false, false, false, true, true]
}
