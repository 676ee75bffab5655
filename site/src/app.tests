import test_tabs { css, open_tab }

with test_tabs

test "the first screen says what the page is" {
  expect open_tab("/").texts(css("h1")) == ["Find the Kite by Ear"]
}
