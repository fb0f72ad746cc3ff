import test_tabs { css, open_tab }
import ../pages { column }

with test_tabs

test "each column has its lessons, and adds up the time that they have left" {
  tab = open_tab("/")
  expect column(tab, "on_phone") == ["Past simple", "Photosynthesis"]
  expect column(tab, "learned")
    == ["Fractions", "Present simple", "The cell", "Algebra formula sheet"]
  expect tab.texts(css(".stage .count")) == ["9", "2", "1", "4"]
  expect tab.texts(css(".stage > header small")) == ["9 h", "1 h 25 min", "35 min"]
}

test "a lesson that's dragged to another column is still there after a reload" {
  tab = open_tab("/")
  tab.drag(css("h3", text: "Past simple"), css("h3", text: "Linear equations"))
  tab.reload()
  expect column(tab, "studying").sorted() == ["Linear equations", "Past simple"]
  expect column(tab, "on_phone") == ["Photosynthesis"]
}
