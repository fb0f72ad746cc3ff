import test_tabs { css, open_tab, role, wait }
import ./pages { column, go_to, open_phone }

with test_tabs

test "a phone shows one column at a time, which can still be put in order by dragging" {
  tab = open_phone()
  expect column(tab, "wanted").size == 9 and column(tab, "on_phone").is_empty()
  tab.click(css(".switcher span", text: "On my phone"))
  expect column(tab, "wanted").is_empty()
  tab.drag("Move Photosynthesis", "Move Past simple")
  expect column(tab, "on_phone") == ["Photosynthesis", "Past simple"]
  expect tab.texts(css(".switcher b")) == ["9", "2", "1", "4"]
}

// A button's tooltip only names its icon.
test "nothing on any tab is told only to a mouse, in a tooltip" {
  tab = open_tab("/")
  for name in ["Board", "Download list", "Make room"] {
    go_to(tab, name)
    if tab.count(css("summary")) > 0 { tab.press_in(css("summary"), "enter") }
    expect tab.count(css("[title]:not(button, .sittings)")) == 0
    for day in 1..=tab.count(css(".sittings[title]")) {
      tooltip = tab.attribute(css(".calendar li:nth-child({day}) .sittings"), "title")
      expect tab.has_text(css("main"), tooltip else panic("each day has one"))
    }
  }
}

test "no run of presses and typing breaks the page" {
  set_time_limit(120s)
  open_tab("/").run_random_steps(150)
}

test "after one visit it opens with no connection, in either language" {
  tab = open_tab("/")
  tab.click("Start: Past simple")
  wait(10s)
  tab.set_network(:offline)
  tab.reload()
  expect column(tab, "studying") == ["Linear equations", "Past simple"]
  tab.click(role(:button, "Your board"))
  tab.click("Español")
  expect tab.texts(css("h1")) == ["Día de Feria"]
}
