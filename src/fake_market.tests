// A marketplace for the tests, written from README.md. It shares no code with the program.
import json { Json }
import server/scenarios { FakeResponse, PeerRequest, Peers }

pub type Discount = percent_off(Int) | amount_off(Int)
pub Discount is Json
pub data Item is Json { sku: Text, price: Int, discount: Discount? = none, sold: Int = 0 }
pub data Coupon is Json { id: Text, min_spend: Int, off: Int }

pub const normal_items: List<Item> = [
  Item { sku: "cup", price: 40_00, sold: 100 },
  Item { sku: "pot", price: 200_00, discount: :amount_off(15_00), sold: 500 },
  Item { sku: "tea", price: 100_00, sold: 900 },
  Item { sku: "tray", price: 60_00, sold: 10 },
]

pub const member = Coupon { id: "member", min_spend: 100_00, off: 20_00 }

pub shared type Market {
  pub shop_id: Text = "teahouse",
  pub items: List<Item> = normal_items,  // in the order of their SKUs
  pub coupons: List<Coupon> = [member],
}

pub Market is Peers {
  fn respond(edit self, request: PeerRequest) -> FakeResponse {
    if request.header("authorization") != "Bearer placeholder-token" {
      return FakeResponse { status: 401 }
    }

    match request.route {
      ["GET", "shop"] => {
        FakeResponse { body: json.object().put("id", @shop_id).put("coupons", @coupons).finish() }
      }
      ["GET", "items"] => {
        after = request.query.get("after") else ""
        var page = @items.filter(item => item.sku > after)
        page.truncate(3)
        FakeResponse { body: json.object().put("items", page).finish() }
      }
      else => FakeResponse { status: 404 }
    }
  }
}
