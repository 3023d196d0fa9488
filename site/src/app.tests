import test_tabs { css, open_tab }

with test_tabs

test "a dog who's taken home is still there after a reload" {
  tab = open_tab("/")
  expect tab.texts(css("li h2")) == ["Biscuit", "Pepper", "Moss"]
  tab.click("Take Pepper home")
  tab.reload()
  expect tab.texts(css("h1")) == ["Pepper is home"]
}
