import test_tabs { css, open_tab }

with test_tabs

test "the page opens on the cloth" {
  tab = open_tab("/")
  expect tab.texts(css("h1")) == ["Whoever Gets the Pudding"]
  expect tab.is_visible(css(".cloth"))
}
