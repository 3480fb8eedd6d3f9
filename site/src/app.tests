import test_tabs { css, open_tab }

with test_tabs

test "the page opens on a glider of foam and balsa, with its marks" {
  tab = open_tab("/")
  expect tab.count(css(".part-wing .thin_foam")) == 1
    and tab.count(css(".part-body .thick_balsa")) == 1
  expect tab.texts(css(".marks text")) == ["Aim here", "Neutral point", "Balances here"]
}
