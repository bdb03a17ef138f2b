// Sends a coupon's removal to a marketplace that gives these replies in turn.
fn answer_to(replies: List<web.SendResult>) -> Answer {
  api = web.Client { site: web.site("https://market.example"), retry }
  with Http = web.FakeHttp { replies } { Marketplace { api }.send(:stop_coupon("c")) }
}

const done = `{"done":["c"],"refused":{}}`
const refused = `{"done":[],"refused":{"c":"locked"}}`

test "a change is done or failed when the marketplace says so" {
  expect answer_to([web.reply(200, done)]).outcome("c") is :done
  expect answer_to([web.reply(429), web.reply(500), web.reply(200, done)]).outcome("c") is :done
  expect answer_to([web.reply(429), web.reply(200, refused)]).outcome("c") == :failed("locked")
  expect answer_to([web.reply(403)]).outcome("c") is :failed(_)
}

test "any other reply leaves it unconfirmed" {
  reply = each(
    web.reply(200, "<html>"),
    web.reply(200, `{"done":["other"],"refused":{}}`),
    web.reply(200, `{"done":["c"],"refused":{"c":"locked"}}`),
    web.reply(202, done),
    web.reply(501),
  )
  expect answer_to([reply]).outcome("c") is :unconfirmed(_)
}

test "a refusal doesn't rule out an earlier attempt" {
  (first, second) =
    (each(web.reply(500), :timed_out), each(web.reply(200, refused), web.reply(403)))
  expect answer_to([first, second]).outcome("c") is :unconfirmed(_)
  expect answer_to([first, web.reply(200, done)]) is :results(_, true)
}

test "an item that's listed without the setting takes coupons" {
  expect json.decode<ItemReply>(`{"sku":"tea","price":1,"discount":null,"sold":0}`).coupons
}
