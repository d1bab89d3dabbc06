import test_tabs { css, open_tab }

with test_tabs

test "the close-up shows the blob, and a split that matches the suggestion" {
  tab = open_tab("/")
  expect tab.count(css(".subject .colony")) == 4 and tab.count(css(".subject .glint")) == 1
  expect tab.texts(css(".pin text")) == ["1", "2", "3", "4", "5"] and tab.count(css(".cut")) >= 4
  expect tab.texts(css(".hint strong")) == ["5 colonies"] and tab.texts(css(".suggested")) == ["5"]
  expect tab.texts(css(".choice")) == ["A bubble", "One colony", "2", "3", "4", "5", "6", "7"]
}

test "the split can be hidden, and stays hidden for the next blob" {
  tab = open_tab("/")
  tab.click("Split")
  tab.click("4 colonies")
  expect tab.count(css(".pin, .cut")) == 0 and tab.count(css(".subject .colony")) > 0
}

test "on a phone, the doubt is shown under the question" {
  tab = open_tab("/")
  tab.resize(390, 800)
  expect tab.texts(css(".doubt-left")) == ["±20% doubt"]
}
