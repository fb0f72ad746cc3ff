import test_tabs { BrowserTab, css, open_blank_tab, open_tab, role, wait }
import ./pages { choose, column, fill_in, go_to, pasted }
import ./rules/copies

with test_tabs

fn open_phone(width: Int = 320, height: Int = 640) -> BrowserTab {
  tab = open_blank_tab()
  tab.add_touch_screen()
  tab.resize(width, height)
  tab.visit("/")
  tab
}

test "every tab fits a small phone, even with a title that can't be broken" {
  tab = open_phone()
  choose(tab, "Systems of equations", "Edit")
  fill_in(tab, "W".repeat(60), "M".repeat(40), "1", "60")
  tab.click("Save")
  for name in ["Download list", "Make room", "Board"] {
    go_to(tab, name)
    expect not tab.overflows_horizontally(css("html"))
    expect tab.bounding_box(css("h1")).y >= 0.0
  }
}

const file_name: Str = "Aprendo_en_casa_semana_14_dia_3_secundaria_tercero_video_final.mp4"

test "being stuck on a lesson with a long file name leaves the tabs along the bottom" {
  set_time_limit(120s)
  (width, subject) = (each(390, 320), each("Math", file_name))
  tab = open_phone(width: width, height: 800)
  tab.store(:unsent, "board", copies.write(pasted(["{subject}; {file_name}; 1; 60"])))
  for step in ["I have it", "Start this lesson", "I'm stuck on it"] {
    tab.click("{step}: {file_name}")
    wait(7s)
  }

  expect tab.has_text(css(".today-panel .alert"), file_name)
  expect not tab.overflows_horizontally(css(".today-panel .alert"))
  for name in ["Download list", "Make room", "Board"] {
    go_to(tab, name)
    bar = tab.bounding_box(css(".screens"))
    expect not tab.overflows_horizontally(css("html"))
    expect (bar.width, bar.y + bar.height) == (F64(width), 800.0)
  }
}

test "a phone shows one column at a time, which can still be put in order by dragging" {
  tab = open_phone()
  expect column(tab, "wanted").size == 9 and column(tab, "on_phone").is_empty()
  tab.click(css(".switcher span", text: "On my phone"))
  expect column(tab, "wanted").is_empty()
  tab.drag("Move Photosynthesis", "Move Past simple")
  expect column(tab, "on_phone") == ["Photosynthesis", "Past simple"]
  expect tab.texts(css(".switcher b")) == ["9", "2", "1", "4"]
}

// A button's tooltip only names its icon.
test "nothing on any tab is told only to a mouse, in a tooltip" {
  tab = open_tab("/")
  for name in ["Board", "Download list", "Make room"] {
    go_to(tab, name)
    if tab.count(css("summary")) > 0 { tab.press_in(css("summary"), "enter") }
    expect tab.count(css("[title]:not(button, .sittings)")) == 0
    for day in 1..=tab.count(css(".sittings[title]")) {
      tooltip = tab.attribute(css(".calendar li:nth-child({day}) .sittings"), "title")
      expect tab.has_text(css("main"), tooltip else panic("each day has one"))
    }
  }
}

test "no run of presses and typing breaks the page" {
  set_time_limit(120s)
  open_tab("/").run_random_steps(150)
}

test "after one visit it opens with no connection, in either language" {
  tab = open_tab("/")
  tab.click("Start: Past simple")
  wait(10s)
  tab.set_network(:offline)
  tab.reload()
  expect column(tab, "studying") == ["Linear equations", "Past simple"]
  tab.click(role(:button, "Your board"))
  tab.click("Español")
  expect tab.texts(css("h1")) == ["Día de Feria"]
}
