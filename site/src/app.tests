import test_tabs { css, open_tab }

with test_tabs

test "the page opens on a glider of foam and balsa, with its marks" {
  tab = open_tab("/")
  expect tab.count(css(".part-wing .thin_foam")) == 1
    and tab.count(css(".part-body .thick_balsa")) == 1
  expect tab.texts(css(".marks text")) == ["Aim here", "Neutral point", "Balances here"]
}

test "both screens fit a phone and a tablet" {
  tab = open_tab("/")
  tab.resize(each(360, 660, 800), 800)
  expect not tab.overflows_horizontally(css("html"))
  tab.click("Templates")
  expect not tab.overflows_horizontally(css("html"))
}
