{"phase":"running","festival":{"shop_id":"teahouse","saved_at":"2027-01-07T22:36:38.630530Z","floors":{"cup":3000,"tea":6000},"normal":{"offers":{"cup":{"price":4000},"tea":{"price":10000}},"coupons":[{"id":"member","min_spend":10000,"off":2000}]},"special":{"offers":{"cup":{"price":3000},"tea":{"price":8000}},"coupons":[]}}}
