test "leather is cheaper in bulk and in the autumn, and dear in the third year" {
  expect Lot.all.map(lot => lot.price(0)) == [41, 136, 408]
  expect Lot.side.price(6) == 88
  expect Lot.side.price(24) == 218
}

test "nothing is bought on credit, and no tool is bought twice" {
  var shop = Shop {}
  shop.buy_leather(:bale, 0)
  shop.buy_tool(:treadle)
  expect shop == Shop {}

  shop.buy_tool(:awl)
  shop.buy_tool(:awl)
  shop.buy_leather(:side, 0)
  expect (shop.books.cash, shop.leather) == (64, 100)
  expect (shop.books.current.tools, shop.books.current.leather) == (100, 136)
}

test "each tool does what its label says" {
  expect Grade.all.map(grade => Shop {}.can_make(grade)) == [true, true, true, false, false]
  expect Shop { tools: [:awl] }.can_make(:welted) and Shop { tools: [:press] }.can_make(:heirloom)
  expect Shop { tools: [:lamp] }.hours_a_day() == 10
  expect Shop { tools: [:lamp, :treadle] }.hours_a_day() == 16
  expect Grade.all.map(grade => Shop { tools: [:knife] }.leather_for(grade)) == [1, 2, 2, 3, 5]
}

test "only the missing leather is rushed, at twice the price" {
  var shop = Shop { leather: 4 }
  shop.cut_leather(:stitched, 0)
  expect (shop.books.cash, shop.leather) == (300, 1)
  shop.cut_leather(:stitched, 0)
  expect (shop.books.cash, shop.leather) == (286, 0)
}
