import test_tabs { css, open_tab }

with test_tabs

test "the page opens on the cloth" {
  tab = open_tab("/")
  expect tab.texts(css("h1")) == ["Whoever Gets the Pudding"]
  expect tab.is_visible(css(".cloth"))
}

test "each child's sandwich is laid, and the pudding's price is shown" {
  tab = open_tab("/")
  expect tab.texts(css(".dish"))
    == ["sardine", "strawberry jam", "cheese", "egg", "plum jam", "cress", "blancmange"]
  expect tab.texts(css(".price b")) == ["blancmange", "strawberry jam"]
}
