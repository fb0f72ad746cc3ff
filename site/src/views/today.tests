import test_tabs { css, open_tab }

with test_tabs

test "getting stuck leads to the other subject that was promised, until nothing is left" {
  tab = open_tab("/")
  expect tab.texts(css(".today-panel strong")) == ["Linear equations", "Past simple"]
  tab.click("I'm stuck on it: Linear equations")
  expect tab.is_visible("You're stuck on “Linear equations”. Ask for help in town.")
  expect tab.texts(css(".today-panel strong")) == ["Past simple", "Photosynthesis"]
  tab.click("Start this lesson: Past simple")
  tab.click("I've learned it: Past simple")
  expect tab.texts(css(".today-panel strong")) == ["Photosynthesis"]
  expect tab.is_visible("No other subject on your phone is ready to start.")
  tab.click("Start this lesson: Photosynthesis")
  tab.click("I've learned it: Photosynthesis")
  expect tab.is_visible("Nothing on your phone is ready to start.")
  tab.click("I get it now: Linear equations")
  expect tab.texts(css(".today-panel strong")) == ["Linear equations"]
}
