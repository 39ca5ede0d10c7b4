import test_tabs { css, open_tab }

with test_tabs

test "the page opens with an example" {
  expect open_tab("/").has_text(css("h1"), "Loon Lake Cabin")
}
