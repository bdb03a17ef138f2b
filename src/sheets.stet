// The merchant's two CSV files, which describe the festival in yuan.
import csv
import ./pricing { Coupon, Discount, Fen, Offer, Percent, PositiveFen, Yuan }

// What the festival does to one item. With no `price` or `takes_coupons`, it keeps its normal one.
// A shop may have a price of 0, but in a sheet that's probably a slip.
pub data Wish {
  floor: Fen,
  price: PositiveFen?,
  discount: DiscountWish,
  takes_coupons: Bool? = none,
}

pub type DiscountWish = keep | remove | set(Discount)

pub data Invalid { line: Int, problem: Text }

pub Invalid is Shown {
  fn text(self) -> Text { "line {@line}: {@problem}" }
}

// Whether the offer has what the row's cells say, and what's normal where they're blank.
pub spec fn Wish.is_met_by(self, offer: Offer, normal: Offer) -> Bool {
  (if @price is some(price) { offer.price == price } else { offer.price == normal.price })
    and match @discount {
      :keep => offer.discount == normal.discount
      :remove => offer.discount is none
      :set(wanted) => offer.discount == wanted
    }
    and match @takes_coupons {
      none => offer.takes_coupons == normal.takes_coupons
      some(wanted) => offer.takes_coupons == wanted
    }
}

pub fn Wish.offer(self, normal: Offer) -> Offer {
  claim @is_met_by(result, normal)

  discount: Discount? = match @discount {
    :keep => normal.discount
    :remove => none
    :set(wanted) => wanted
  }

  takes_coupons = @takes_coupons else normal.takes_coupons
  Offer { price: @price else normal.price, discount, takes_coupons }
}

// Returns each SKU's row.
pub fn read_items(text: Str) -> Map<Text, Wish> {
  var wishes = Map<Text, Wish>()
  each_row(text, ["sku", "floor", "price", "discount"], ["coupons"], row => {
    sku = row.name("sku")
    if wishes.has(sku) { fail row.invalid("{sku} already has a row") }

    price: PositiveFen? = if row.cell("price").is_empty() {
      none
    } else {
      row.positive_amount("price")
    }

    wishes[sku] = Wish {
      floor: row.amount("floor"),
      price,
      discount: row.discount(),
      takes_coupons: row.takes_coupons(),
    }
  })

  wishes
}

pub fn read_coupons(text: Str) -> List<Coupon> {
  var coupons = List<Coupon>()
  each_row(text, ["id", "min_spend", "off"], [], row => {
    id = row.name("id")
    if coupons.any(coupon => coupon.id == id) { fail row.invalid("{id} already has a row") }

    coupons.push(Coupon { id, min_spend: row.amount("min_spend"), off: row.positive_amount("off") })
  })

  coupons
}

type Row { names: [Text], reader: read csv.Reader }

// Other columns are ignored, and so are the empty rows that spreadsheets leave. The header is read
// here because `csv.named_reader` refuses any name that's repeated, even one of those others.
fn each_row(text: Str, required: [Str], optional: [Str], handle: fn(Row) fails Invalid) {
  var reader = csv.reader(text, ',')
  headings: List<Text> = if reader.next() { reader.row } else { [] }
  names = headings.map(heading => heading.trim().lower_ascii())
  for column in required + optional {
    count = names.count(name => name == column)
    if count == 0 and required.has(column) {
      fail Invalid { line: 1, problem: "there's no column {column}" }
    }

    if count > 1 {
      fail Invalid { line: 1, problem: "there's more than one column {column}" }
    }
  }

  while reader.next() {
    if reader.row.size != names.size {
      fail csv.ParseError { line: reader.line, kind: :wrong_cell_count }
    }

    if not reader.row.all(cell => cell.is_blank()) { handle(Row { names, reader }) }
  }
}

fn Row.invalid(self, problem: Str) -> Invalid { Invalid { line: @reader.line, problem } }

fn Row.cell(self, column: Str) -> Text {
  at = @names.find_where(name => name == column) else panic("each_row checked the columns")
  @reader.row[at].trim()
}

fn Row.name(self, column: Str) -> Text {
  name = @cell(column)
  if name.is_empty() { fail @invalid("{column} can't be blank") }
  name
}

fn parse_yuan(text: Str) -> Fen? { Fen.of((try Yuan.read(text)).units) }

fn Row.amount(self, column: Str) -> Fen {
  parse_yuan(@cell(column)) else fail @invalid("{column} must be an amount in yuan, such as 99.90")
}

fn Row.positive_amount(self, column: Str) -> PositiveFen {
  PositiveFen.of(@amount(column)) else fail @invalid("{column} can't be 0")
}

fn Row.discount(self) -> DiscountWish {
  match @cell("discount") {
    "" => :keep
    "none" => :remove
    text => :set(
      parse_discount(text)
        else fail @invalid("discount must be 1% to 100%, an amount above 0, none or blank")
    )
  }
}

fn Row.takes_coupons(self) -> Bool? {
  if not @names.has("coupons") { return none }
  match @cell("coupons") {
    "" => none
    "yes" => true
    "no" => false
    else => fail @invalid("coupons must be yes, no or blank")
  }
}

fn parse_discount(text: Str) -> Discount? {
  if text.strip_suffix("%") is some(digits) {
    return :percent_off(try Percent.of(try digits.to_int()))
  }

  :amount_off(try PositiveFen.of(try parse_yuan(text)))
}
