import test_tabs { BrowserTab, css, open_tab }
import ../helpers {
  drag, enter_coin, open_plank, open_trimmed, open_with, reading, stored_design, submit_weigh_in,
}
import ../rules/coins { Coin }
import ../rules/design { Design, Margin }
import ../rules/items { Grams }
import ../rules/samples { Sample }
import ../rules/sketches { at, item, plank, plank_wing, sketch, twin_boom_plank }

with test_tabs

fn advice(tab: BrowserTab) -> List<Text> { tab.texts(css(".advice p")) }

fn labels(tab: BrowserTab) -> List<Text> { tab.texts(css(".suggested text")) }

test "the plank is told whole coins, which go on as ordinary ballast" {
  tab = open_plank([])
  enter_coin(tab, "1.2")
  expect reading(tab) == "Unstable, 7.6 g at 185 mm"
  expect advice(tab) == ["3 coins (3.6 g) 5 mm from the nose"] and labels(tab) == ["3 coins here"]
  expect tab.attribute(css(".suggested .kind-ballast"), "transform")
    == "translate(0 0.5) scale(0.125)"

  enter_coin(tab, "3,5")
  expect advice(tab) == ["1 coin (3.5 g) 5 mm from the nose"] and labels(tab) == ["1 coin here"]
  expect tab.value("One coin, g") == "3.5"
  enter_coin(tab, "0.5")
  expect advice(tab) == ["7 coins (3.5 g) 5 mm from the nose"]
  tab.click("Add it")
  expect stored_design(tab)?.items == some([item(:ballast, 3.5, 0)])
  expect reading(tab) == "Balanced, 11.1 g at 128 mm"

  drag(tab, at(0, 0), at(2, 0))
  tab.type("Grams of Ballast", "4.3")
  tab.press("enter")
  expect stored_design(tab)?.items == some([item(:ballast, 4.3, 2)])
}

test "the Sparrow's battery takes no notice of the coin, and each change is a step of Undo" {
  tab = open_tab("/")
  battery = "Or move the battery to 85 mm from the nose"
  enter_coin(tab, "4.1")
  expect advice(tab) == ["2 coins (8.2 g) 5 mm from the nose", battery]
  enter_coin(tab, "0.8")
  expect advice(tab) == ["10 coins (8.0 g) 5 mm from the nose", battery]
  enter_coin(tab, each("", " "))
  expect advice(tab) == ["8.4 g of ballast 5 mm from the nose", battery]
  expect labels(tab) == ["8.4 g here", "Battery here"]

  tab.click("Undo")
  expect advice(tab) == ["10 coins (8.0 g) 5 mm from the nose", battery]
  for earlier in ["4.1", ""] {
    tab.click("Undo")
    expect tab.value("One coin, g") == earlier
  }

  expect tab.is_disabled("Undo")
}

test "the advice gives how much more in grams, unless the present ballast is whole coins" {
  tab = open_trimmed()
  submit_weigh_in(tab, "13.0", "142")
  enter_coin(tab, "2.6")
  expect reading(tab) == "Unstable, 13.0 g at 142 mm, +1.8 g" and tab.is_visible("As weighed")
  expect advice(tab) == [
    "2 coins (5.2 g) 5 mm from the nose, in place of the 3.6 g it has. That's 1.6 g more in total.",
  ]
  enter_coin(tab, "1.8")
  expect advice(tab) == [
    "3 coins (5.4 g) 5 mm from the nose, in place of the 3.6 g it has. That's 1 coin more in total.",
  ]
  tab.click("Swap it")
  expect reading(tab) == "Balanced, 14.8 g at 125 mm, +1.8 g"
}

test "a glider that came out light is told to lose a coin" {
  tab = open_trimmed()
  enter_coin(tab, "1.2")
  submit_weigh_in(tab, "10.4", "115")
  expect advice(tab) == [
    "2 coins (2.4 g) 5 mm from the nose, in place of the 3.6 g it has. That's 1 coin less in total.",
  ]
  tab.click("Swap it")
  expect reading(tab) == "Balanced, 9.2 g at 129 mm, -0.8 g"
}

test "a pair of weights has the same count of coins on each side" {
  tab = open_with(twin_boom_plank())
  enter_coin(tab, "1.2")
  expect advice(tab) == ["2 coins (2.4 g) on each side 5 mm from the nose, 50 mm out"]
  expect labels(tab) == ["2 coins here", "2 coins here"]
  tab.click("Add it")
  expect reading(tab) == "Balanced, 14.3 g at 126 mm"
}

test "a pair is told how many coins more only if each side has whole coins now" {
  (grams, ending): (Grams, Str) = each(
    (1.2, "2.4 g it has. That's 2 coins more in total."),
    (1.8, "3.6 g it has. That's 1.2 g more in total."),
  )
  pair = [-5, 5].map(column => item(:ballast, grams, 0, column: column))
  tab = open_with(Design { ..twin_boom_plank(), items: pair, coin: 1.2 })
  expect advice(tab)
    == ["2 coins (2.4 g) on each side 5 mm from the nose, 50 mm out, in place of the {ending}"]
}

test "the Kite's coins go on its tail" {
  tab = open_with(Sample.twin_boom.build())
  enter_coin(tab, "2.3")
  expect advice(tab)[0] == "8 coins (18.4 g) 683 mm from the nose"
}

test "a glider that needs no ballast needs no coins, and a refused coin changes nothing" {
  tab = open_plank([item(:ballast, 3.6, 0), item(:battery, 8.0, 7)])
  enter_coin(tab, "1.2")
  expect tab.texts(css(".ballast-fix strong")) == ["No ballast"]
  for typed in ["0", "50.1", "2.55", "penny", "1,000"] {
    enter_coin(tab, typed)
    expect tab.value("One coin, g") == "1.2" and stored_design(tab)?.coin == 1.2
    expect tab.is_visible(
      "One coin: Enter a weight from 0.1 to 50 g, with at most one decimal, or leave it empty."
    )
  }

  tab.click("Undo")
  expect tab.value("One coin, g") == "" and tab.is_disabled("Undo")
}

test "setting or clearing the coin changes no item, figure or weigh-in" {
  tab = open_trimmed()
  submit_weigh_in(tab, "13.0", "142")
  before = stored_design(tab) else panic("it's stored")
  figures = tab.texts(css(".figures div"))
  choices: List<(Text, Coin?)> = [("0.1", some(0.1)), ("50", some(50.0)), ("", none)]
  for (typed, coin) in choices {
    enter_coin(tab, typed)
    expect stored_design(tab) == Design { ..before, coin }
    expect tab.texts(css(".figures div")) == figures and tab.is_visible("As weighed")
  }
}

test "the advice says so if the coin is too heavy, whether or not a battery could move" {
  has_battery = each(true, false)
  tab = open_with(Design {
    ..plank(),
    margin: Margin { low: 8, high: 9 },
    items: if has_battery { [item(:battery, 4.9, 12)] } else { [] },
  })

  enter_coin(tab, "50")
  expect advice(tab)[0]
    == "No whole number of 50.0 g coins on this model would reach your range. Try a lighter coin, or none."
  expect advice(tab)[1..]
    == if has_battery { ["Move the battery to 45 mm from the nose"] } else { [] }
  expect tab.count(css(".ballast-fix, .suggested .kind-ballast")) == 0
}

test "the coin isn't blamed if no weight at all would do" {
  tab = open_with(Design { ..sketch([plank_wing]), margin: Margin { low: 26, high: 30 } })
  enter_coin(tab, "1.2")
  expect tab.has_text(css(".advice"), "Try a longer nose")
  expect not tab.has_text(css(".advice"), "coin")
}

test "a coin is entered and its suggestion taken with the keys alone" {
  tab = open_plank([])
  tab.focus("Most margin")
  for key in ["tab", "1", ",", "9", "tab", "enter"] { tab.press(key) }

  expect stored_design(tab)?.items == some([item(:ballast, 3.8, 0)])
}

test "the help explains the coin" {
  tab = open_plank([])
  tab.click("How it works")
  expect tab.has_text(css(".help"), "what one coin or washer weighs, from 0.1 to 50 g")
}
