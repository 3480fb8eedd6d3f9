import json
import test_tabs { BrowserTab, css, open_blank_tab }
import ./rules/design { Design }
import ./rules/items { Item }
import ./rules/saved { SavedGlider }
import ./rules/sketches { plank }

pub fn open_with(design: Design) -> BrowserTab {
  tab = open_blank_tab()
  tab.store(:local, "glider", json.encode(SavedGlider(design)))
  tab.visit("/")
  tab
}

pub fn open_plank(items: [Item]) -> BrowserTab { open_with(Design { ..plank(), items }) }

pub fn verdict(tab: BrowserTab) -> Text { tab.texts(css(".verdict h2")).join("") }

pub fn figure(tab: BrowserTab, label: Str) -> Text? {
  tab.texts(css(".figures dd"))[try tab.texts(css(".figures dt")).find(label)]
}
