import test_tabs { css, open_tab }

with test_tabs

test "a standing order reaches its own gait and deal, and no other" {
  tab = open_tab("/")
  tab.click("Soles")
  expect tab.texts(css(".costs"))[2] == "10 h, 3 leather ($10.20)"
  expect tab.is_disabled("Welted for heavy walkers, 9 months")
  tab.click("Supplies")
  tab.click("Buy the welting awl for $100")
  tab.click("Soles")
  tab.click("Welted for heavy walkers, 9 months")
  tab.click("Nailed for light walkers, 8 months")
  tab.click("Under promise")
  tab.click("Glued for middling walkers, 2 months")
  expect tab.texts(css(".grades [aria-pressed=true]")) == ["2 months", "16 months", "5 months"]

  tab.click("Bench")
  tab.click("Next customer")
  expect tab.value("Sole for Mabel Trott") == "welted"
  tab.click("Next customer")
  expect tab.value("Sole for Ines Duarte") == "stitched"
  expect tab.value("Sole for Emil Roth") == "nailed"
}

test "each grade shows its hours and its leather after the knife, or else the tool that it needs" {
  tab = open_tab("/")
  for target in ["Supplies", "Buy the skiving knife for $220", "Soles"] { tab.click(target) }
  expect tab.texts(css(".costs, .needs")) == [
    "3 h, 1 leather ($3.40)",
    "6 h, 2 leather ($6.80)",
    "10 h, 2 leather ($6.80)",
    "Needs the welting awl",
    "Needs the sole press",
  ]
}
