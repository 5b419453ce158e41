import test_tabs { css, open_tab, wait }
import ./helpers { game_with, heirloom_town, pass_days, promises_only }
import ./page_helpers { open_with, save_text, store_text }

with test_tabs

test "a cobbler with no customers is evicted, and can start again" {
  tab = open_tab("/")
  tab.set_frame_rate(4)
  tab.click("Prices")
  tab.click("Charge by the job")
  tab.click("Sprint")
  tab.click("Play")
  wait(12s)
  expect tab.texts(css("dialog h2")) == ["Given the boot"]
  expect tab.texts(css("dialog dd")) == ["−$360", "0", "0", "0 of 8"]
  line = tab.attribute(css("dialog .line"), "d") else ""
  expect line.starts_with("M0 20L43 30L") and line.ends_with("L480 130")

  tab.click("Look around")
  expect tab.is_disabled("Play") and tab.is_disabled("Charge by the job")
  tab.click("See the reckoning")
  tab.click("Take a new lease")
  expect tab.texts(css("#date, #till")) == ["1 April, Year 1", "$300"]
  expect tab.is_checked("Charge by the job")
}

test "a promised pair that's on the bench at retirement comes off the fortune and the best" {
  var town = game_with(promises_only)
  pass_days(edit town, 3_648)
  tab = open_with(town)
  tab.click("Next customer")
  expect tab.texts(css("#till, #nicks-price, .job button"))
    == ["$2,619", "Only $12!", "Ivan Petrov"]
  expect tab.texts(css("dialog dd"))[0] == "$2,370"
  expect tab.texts(css("dialog .hint, #best")) == [
    "That's after $237 to the next cobbler, who will keep your promises through their last day.",
    "You left 1 promised pair unmended, which took $12 off your fortune to pay the next cobbler.",
    "That's your best yet.",
  ]
}

test "promised pairs that are waiting at an eviction come off the fortune" {
  tab = open_with(heirloom_town(181, fees: [(:light, 15), (:middling, 25), (:heavy, 40)]))
  tab.click("Next customer")
  expect tab.texts(css("#date, #till, #nicks-price"))
    == ["30 September, Year 1", "−$391", "Only $12!"]
  expect tab.texts(css("dialog dd"))[0] == "−$1,685"
  expect tab.texts(css("dialog .hint")) == [
    "That's after $1,198 to the next cobbler, who will keep your promises through their last day.",
    "You left 8 promised pairs unmended, which took $96 off your fortune to pay the next cobbler.",
  ]
}

test "a pair with a bill to pay costs nothing at closing" {
  var town = game_with([:order(:rush_leather(true))])
  pass_days(edit town, 424)
  tab = open_with(town)
  tab.click("Next customer")
  expect tab.count(css(".job")) == 1 and tab.count(css("dialog .hint")) == 0
  expect tab.texts(css("dialog dd"))[0] == "−$322"
}

test "a pair whose promise has ended is paid for too, and a saved best stays as it was" {
  var town = game_with(promises_only)
  pass_days(edit town, 2)

  // Few leases end like this, so the save is edited to leave Mabel's pair without its promise.
  ended = save_text(town)
    .replace(`"town":`, `"best_fortune":380,"town":`)
    .replace(`"promise":{"signed":2,"fee":80,"was_used":true}`, `"promise":null`)
    .replace(`"trading"`, `"retired"`)
  tab = open_tab("/")
  store_text(tab, ended)
  tab.click("See the reckoning")
  expect tab.texts(css("dialog dd"))[0] == "$365"
  expect tab.texts(css("dialog .hint, #best")) == [
    "You left 1 promised pair unmended, which took $15 off your fortune to pay the next cobbler.",
    "Your best is $380.",
  ]
}

test "a commission that's unfinished at an eviction adds half price to the fortune, not the till" {
  var town = helpers.stitched_start()
  town.play(:accept_commission)
  town.play(:buy_tool(:press))
  town.play(:buy_tool(:treadle))
  town.play(:order(:charge(1)))
  helpers.pass_to(edit town, "30 May, Year 2")
  tab = open_with(town)
  tab.click("Next customer")
  expect tab.texts(css("#date, #till, dialog h2")) == ["31 May, Year 2", "−$377", "Given the boot"]
  expect tab.texts(css("dialog dd"))[0] == "−$249"
  expect tab.texts(css("dialog .hint")) == [
    "You'd made 16 of 30 pairs for the school, which added $128 to your fortune, at half price.",
  ]
}
