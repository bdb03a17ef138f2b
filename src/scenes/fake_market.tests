// A marketplace for the tests, written from README.md. It shares no code with the program.
// It applies a batch one entry at a time, and tries to buy below a floor after each.
import json { Json }
import server/scenarios { FakeResponse, PeerRequest, Peers }

pub type Discount = percent_off(Int) | amount_off(Int)
pub Discount is Json

pub data Item is Json {
  sku: Text,
  price: Int,
  discount: Discount? = none,
  coupons: Bool = true,
  sold: Int = 0,
}

pub data Coupon is Json { id: Text, min_spend: Int, off: Int }

pub const normal_items: List<Item> = [
  Item { sku: "cup", price: 40_00, sold: 100 },
  Item { sku: "pot", price: 200_00, discount: :amount_off(15_00), sold: 500 },
  Item { sku: "tea", price: 100_00, sold: 900 },
  Item { sku: "tray", price: 60_00, sold: 10 },
]

pub const member = Coupon { id: "member", min_spend: 100_00, off: 20_00 }

data Entry is Json {
  sku: Text,
  price: Int? = none,
  discount: Discount? = none,
  coupons: Bool? = none,
}

data Entries is Json { items: List<Entry> }
data Results is Json { done: List<Text> = [], refused: Map<Text, Text> = Map() }

pub type Turnover = listed(Item) | delisted(sku: Text)

pub shared type Market {
  pub shop_id: Text = "teahouse",
  pub items: List<Item> = normal_items,  // in the order of their SKUs
  pub sold_out: List<Item> = [],         // delisted, and may come back as they are
  pub coupons: List<Coupon> = [member],
  pub floors: Map<Text, Int> =
    Map.of_pairs([("cup", 25_00), ("pot", 150_00), ("tea", 60_00), ("tray", 30_00)]),
  pub locked: List<Text> = [],         // the SKUs and coupons whose changes are refused
  pub ignored: List<Text> = [],        // those whose changes are confirmed, but not made
  pub pauses: Map<Int, Int> = Map(),   // the seconds that a 429 asks for, by the call's position
  pub gets_502: List<Bool> = [false],  // by the call's position, over and over
  pub skips_sold_out: Bool = false,    // whether the merchant has given up their floors
  pub call_times: List<Moment> = [],
  pub changed: List<Text> = [],  // the SKUs and coupons that were changed, in order
  pub page_size: Size = 3,
  pub pages_read: Int = 0,
  pub after_page: Map<Int, Turnover> = Map(),  // what happens once that many pages have been read
  pub eligibility_reply: Text? = none,  // what POST /eligibility answers, without doing anything
}

// Delists these items, and relists all the others.
pub fn Market.sell_out(edit self, skus: [Text]) {
  all = (@items + @sold_out).sorted_by(item => item.sku[..])
  @items = all.filter(item => not skus.has(item.sku))
  @sold_out = all.filter(item => skus.has(item.sku))
}

// Tries the item alone, and in a basket of each whole number of yuan that could matter.
pub fn cheapest_checkout(item: Item, coupons: [Coupon]) -> Int {
  price = match item.discount {
    none => item.price
    some(:percent_off(percent)) => item.price * (100 - percent) / 100
    some(:amount_off(amount)) => item.price - amount
  }

  if not item.coupons { return price }

  var cheapest = price
  for yuan in 0..=400 {
    basket = max(yuan * 100, max(price, 1))
    saved = coupons.sum(coupon => if basket >= coupon.min_spend { coupon.off } else { 0 })
    cheapest = min(cheapest, price * (basket - saved) / basket)
  }

  cheapest
}

fn Market.apply(
  edit self,
  id: Str,
  edit results: Results,
  change: fn(edit List<Item>, edit List<Coupon>) -> Bool,
) {
  if @ignored.has(id) { return results.done.push(id) }

  before = @items.map(item => cheapest_checkout(item, @coupons))
  if @locked.has(id) or not change(edit @items, edit @coupons) {
    results.refused[id] = "it's locked"
    return
  }

  results.done.push(id)
  @changed.push(id)
  for at, item in @items {
    expect cheapest_checkout(item, @coupons)
      >= min(@floors.get(item.sku) else before[at], before[at])
  }
}

fn Market.write(edit self, request: PeerRequest) -> FakeResponse {
  var results = Results {}
  match request.route {
    ["POST", "coupons", "stop"] => {
      id = request.text_at("id")
      @apply(id, edit results, (edit _items, edit coupons) => {
        coupons.retain(coupon => coupon.id != id)
        true
      })
    }
    ["POST", "coupons", "start"] => {
      new = json.try_decode<Coupon>(request.body) else panic("that isn't a coupon")
      @apply(new.id, edit results, (edit _items, edit coupons) => {
        if not coupons.any(coupon => coupon.id == new.id) { coupons.push(new) }
        coupons.has(new)
      })

      for item in @sold_out {
        if not item.coupons { continue }
        expect @skips_sold_out or cheapest_checkout(item, @coupons) >= @floors[item.sku]
      }
    }
    ["POST", field] => {
      entries = json.try_decode<Entries>(request.body) else panic("that isn't a batch")
      for entry in entries.items {
        @apply(entry.sku, edit results, (edit items, edit _coupons) => {
          edit item = items.first_where(each => each.sku == entry.sku) else return false
          match field {
            "prices" => item.price = entry.price else panic("there's no price")
            "discounts" => item.discount = entry.discount
            "eligibility" => item.coupons = entry.coupons else panic("there's no setting")
            else => panic("there's no such call")
          }

          true
        })
      }
    }
    else => return FakeResponse { status: 404 }
  }

  FakeResponse { body: json.encode(results) }
}

fn Market.read_page(edit self, after: Str) -> List<Item> {
  var page = @items.filter(item => item.sku > after)
  page.truncate(@page_size)

  @pages_read += 1
  match @after_page.get(@pages_read) {
    some(:listed(new)) => @items = (@items + [new]).sorted_by(item => item.sku[..])
    some(:delisted(sku)) => @items.retain(item => item.sku != sku)
    none => {}
  }

  page
}

pub Market is Peers {
  fn respond(edit self, request: PeerRequest) -> FakeResponse {
    if request.header("authorization") != "Bearer placeholder-token" {
      return FakeResponse { status: 401 }
    }

    @call_times.push(request.at)
    if @pauses.get(@call_times.size - 1) is some(seconds) {
      return FakeResponse { status: 429, headers: [("retry-after", "{seconds}")] }
    }

    if @gets_502[(@call_times.size - 1) % @gets_502.size] { return FakeResponse { status: 502 } }

    match request.route {
      ["GET", "shop"] => {
        about = json.object().put("id", @shop_id).put("item_count", @items.size)
        FakeResponse { body: about.put("coupons", @coupons).finish() }
      }
      ["GET", "items"] => {
        page = @read_page(request.query.get("after") else "")
        FakeResponse { body: json.object().put("items", page).finish() }
      }
      ["POST", "eligibility"] if @eligibility_reply is some(body) => FakeResponse { body }
      else => @write(request)
    }
  }
}
