import test_tabs { css, open_tab }

with test_tabs

test "getting stuck leads to the other subject that was promised, until nothing is left" {
  tab = open_tab("/")
  expect tab.texts(css(".today-panel strong")) == ["Linear equations", "Past simple"]
  tab.click(css(".suggestion button", text: "I'm stuck"))
  expect tab.is_visible("You're stuck on “Linear equations”. Ask for help in town.")
  expect tab.texts(css(".today-panel strong")) == ["Past simple", "Photosynthesis"]
  tab.click("Start this lesson")
  tab.click("I've learned it")
  expect tab.texts(css(".today-panel strong")) == ["Photosynthesis"]
  expect tab.is_visible("No other subject on your phone is ready to start.")
  tab.click("Start this lesson")
  tab.click("I've learned it")
  expect tab.is_visible("Nothing on your phone is ready to start.")
  tab.click("I get it now: Linear equations")
  expect tab.texts(css(".today-panel strong")) == ["Linear equations"]
}
