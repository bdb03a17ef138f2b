const header = "sku,floor,price,discount\n"

fn offer_for(row: Str) -> Offer {
  read_items(header + row)["tea"].offer(Offer { price: 100_00, discount: :amount_off(5_00) })
}

test "a blank cell keeps what's normal" {
  expect offer_for("tea,1,,") == Offer { price: 100_00, discount: :amount_off(5_00) }
  expect offer_for("tea,1,79.9,none") == Offer { price: 79_90 }
  expect offer_for("tea,1,,20%") == Offer { price: 100_00, discount: :percent_off(20) }
  expect offer_for("tea,1,0.29,0.07") == Offer { price: 29, discount: :amount_off(7) }
}

test "a spreadsheet's export is read" {
  wishes =
    read_items("\u{feff}name,discount,price,floor,sku\r\n\"Tea, green\",,, 60 , 龙井\r\n,,,,\r\n")
  expect wishes == Map.of_pairs([("龙井", Wish { floor: 60_00, price: none, discount: :keep })])
}

test "a mistake is refused with its line, and nothing is rounded" {
  row = each(
    "pot,1,1,",
    ",1,1,",
    "tea,,1,",
    "tea,-1,1,",
    "tea,0.999,1,",
    "tea,1,0,",
    "tea,1,1.005,",
    "tea,1,99999999999999999999,",
    "tea,1,1,0%",
    "tea,1,1,101%",
    "tea,1,1,12.5%",
    "tea,1,1,-5",
    "tea,1,1,8折",
  )
  expect read_items("{header}pot,1,1,\n{row}") fails Invalid { line: 3, .. }
}

test "a missing column or cell is refused" {
  expect read_items("sku,floor,price\n") fails Invalid { line: 1, .. }
  expect read_items(header + "tea,1\n") fails csv.ParseError { line: 2, .. }
  expect read_coupons("") fails Invalid { line: 1, .. }
}

test "coupons are read, each once" {
  text = "id,min_spend,off\nmidnight,300,45\n"
  expect read_coupons(text) == [Coupon { id: "midnight", min_spend: 300_00, off: 45_00 }]
  expect read_coupons(text + "midnight,0,1\n") fails Invalid { line: 3, .. }
  expect read_coupons("id,min_spend,off\n").is_empty()
}

test "an amount reads back as it's printed" (amount: Fen) {
  expect parse_yuan(pricing.yuan(amount)) == amount
}
