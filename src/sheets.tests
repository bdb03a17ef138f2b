const header = "sku,floor,price,discount\n"

fn offer_for(row: Str) -> Offer {
  read_items(header + row)["tea"].offer(Offer { price: 100_00, discount: :amount_off(5_00) })
}

test "a blank cell keeps what's normal" {
  expect offer_for("tea,1,,") == Offer { price: 100_00, discount: :amount_off(5_00) }
  expect offer_for("tea,1,79.9,none") == Offer { price: 79_90 }
  expect offer_for("tea,1,,20%") == Offer { price: 100_00, discount: :percent_off(20) }
  expect offer_for("tea,1,0.29,0.07") == Offer { price: 29, discount: :amount_off(7) }
}

test "a coupons cell says yes or no, and a blank or missing one keeps what's normal" {
  normal = Offer { price: 100_00, takes_coupons: each(true, false) }
  (cell, expected) = each(("yes", true), (" no ", false), ("", normal.takes_coupons))
  wish = read_items("coupons,{header}{cell},tea,1,,")["tea"]
  expect wish.offer(normal) == Offer { ..normal, takes_coupons: expected }
  expect read_items("{header}tea,1,,")["tea"].offer(normal) == normal
}

test "any other coupons cell is refused, and so is a second such column" {
  cell = each("maybe", "false", "No", "none", "0")
  expect read_items("coupons,{header}{cell},tea,1,,") fails Invalid { line: 2, .. }
  expect read_items("coupons,coupons,{header}") fails Invalid { line: 1, .. }

  // The other sheet has no such column.
  expect read_coupons("id,min_spend,off,coupons,coupons\nbig,300,50,{cell},").size == 1
}

test "a spreadsheet's export is read" {
  wishes =
    read_items("\u{feff}name,discount,price,floor,sku\r\n\"Tea, green\",,, 60 , 龙井\r\n,,,,\r\n")
  expect wishes == Map.of_pairs([("龙井", Wish { floor: 60_00, price: none, discount: :keep })])
}

test "a mistake is refused with its line, and nothing is rounded" {
  row = each(
    "pot,1,1,",
    ",1,1,",
    "tea,,1,",
    "tea,-1,1,",
    "tea,0.999,1,",
    "tea,1,0,",
    "tea,1,1.005,",
    "tea,1,99999999999999999999,",
    "tea,1,1,0%",
    "tea,1,1,101%",
    "tea,1,1,12.5%",
    "tea,1,1,-5",
    "tea,1,1,8折",
  )
  expect read_items("{header}pot,1,1,\n{row}") fails Invalid { line: 3, .. }
}

test "a missing column or cell is refused" {
  expect read_items("sku,floor,price\n") fails Invalid { line: 1, .. }
  expect read_items(header + "tea,1\n") fails csv.ParseError { line: 2, .. }
  expect read_coupons("") fails Invalid { line: 1, .. }
}

test "coupons are read, each once" {
  text = "id,min_spend,off\nmidnight,300,45\n"
  expect read_coupons(text) == [Coupon { id: "midnight", min_spend: 300_00, off: 45_00 }]
  expect read_coupons(text + "midnight,0,1\n") fails Invalid { line: 3, .. }
  expect read_coupons("id,min_spend,off\n").is_empty()
}

test "an amount reads back as it's printed" (amount: Fen) {
  expect parse_yuan(pricing.yuan(amount)) == amount
}

test "a sheet with two columns of one name, or a row with an extra cell, is refused" {
  expect read_items("sku,floor,price,discount,floor\ntea,1,,,60\n") fails
  expect read_coupons("id,off,min_spend,off\nmidnight,300,300,45\n") fails
  expect read_items(header + "tea,1,000,1200,\n") fails csv.ParseError { line: 2, .. }
}

test "other columns are ignored, even two of one name" {
  expect read_items("sku,note,floor,price,discount,note\ntea,green,60,,,new\n")
    == read_items(header + "tea,60,,\n")
}

fn amount_cell(fen: Int) -> Text { "{fen / 100}.{(fen % 100).zero_pad(2)}" }

fn discount_cell(discount: DiscountWish) -> Text {
  match discount {
    :keep => ""
    :remove => "none"
    :set(:percent_off(percent)) => "{percent}%"
    :set(:amount_off(fen)) => amount_cell(fen)
  }
}

test "every item's row is read as it was written" (wishes: List<Wish>) {
  var text = "coupons,discount,price,sku,floor\n", expected = Map<Text, Wish>()
  for at, wish in wishes {
    price = if wish.price is some(fen) { amount_cell(fen) } else { "" }
    text += match wish.takes_coupons {
      none => ","
      some(true) => "yes,"
      some(false) => "no,"
    }

    text += "{discount_cell(wish.discount)},{price},\"tea, {at}\",{amount_cell(wish.floor)}\n"
    expected["tea, {at}"] = wish
  }

  expect read_items(text) == expected
}

test "every coupon's row is read as it was written" (terms: List<(Fen, PositiveFen)>) {
  var text = "off,id,min_spend\n", expected = List<Coupon>()
  for at, (min_spend, off) in terms {
    text += "{amount_cell(off)},c{at},{amount_cell(min_spend)}\n"
    expected.push(Coupon { id: "c{at}", min_spend, off })
  }

  expect read_coupons(text) == expected
}

// Each other column has a position, one of a few names, and a cell.
type OtherColumns = List<(u8, u8, Text)>

fn with_columns(names: [Str], cells: [Str], others: OtherColumns) -> Text {
  var top = names.map(name => Text(name)), row = cells.map(cell => Text(cell))
  for (position, name, cell) in others {
    at = Int(position) % (top.size + 1)
    top.insert(at, ["", "note", "备注", "old price"][Int(name) % 4])
    row.insert(at, cell)
  }

  var writer = csv.Writer.for_programs(',')
  writer.write_row(top)
  writer.write_row(row)
  writer.take_text()
}

test "no other columns change what a sheet says" (others: OtherColumns) {
  items = with_columns(["sku", "floor", "price", "discount"], ["tea", "60", "80", "10%"], others)
  wish = Wish { floor: 60_00, price: 80_00, discount: :set(:percent_off(10)) }
  expect read_items(items) == Map.of_pairs([("tea", wish)])

  coupons = with_columns(["id", "min_spend", "off"], ["midnight", "300", "45"], others)
  expect read_coupons(coupons) == [Coupon { id: "midnight", min_spend: 300_00, off: 45_00 }]
}

// How someone might type a heading. The longest has nine characters.
data Spelling { before: Padding, is_capital: [Bool; 9], after: Padding }

table Padding | spaces: Str {
  bare        | ""
  space       | " "
  mixed       | " \t "
}

fn Spelling.apply(self, name: Str) -> Text {
  letters = List.filled_by(name.size, at => {
    if @is_capital[at] { name[at..at + 1].upper_ascii() } else { Text(name[at..at + 1]) }
  })

  "{@before.spaces}{letters.join("")}{@after.spaces}"
}

// The items sheet's columns and then the coupons sheet's, each of which ignores the other's.
const all_columns: List<Text> = [
  "sku", "floor", "price", "discount", "coupons", "id", "min_spend", "off",
]

test "each column is found, and can't be repeated, however its heading is typed" (
  spellings: [Spelling; 8],
  again: Spelling,
) {
  top = List.filled_by(8, at => spellings[at].apply(all_columns[at])).join(",")
  sheet = "{top}\ntea,60,80,none,no,big,300,50\n"
  wish = Wish { floor: 60_00, price: 80_00, discount: :remove, takes_coupons: false }
  expect read_items(sheet) == Map.of_pairs([("tea", wish)])
  expect read_coupons(sheet) == [Coupon { id: "big", min_spend: 300_00, off: 50_00 }]

  for at, column in all_columns {
    repeated = "{top},{again.apply(column)}\n"
    refusal = Invalid { line: 1, problem: "there's more than one column {column}" }
    if at < 5 {
      expect read_items(repeated) fails Invalid(e) and e == refusal
    } else {
      expect read_coupons(repeated) fails Invalid(e) and e == refusal
    }
  }
}
