{"phase":"running","festival":{"shop_id":"teahouse","saved_at":"2027-01-07T23:23:50.927924Z","floors":{"cup":3000,"tea":6000},"normal":{"offers":{"cup":{"price":4000},"tea":{"price":10000}},"coupons":[{"id":"member","min_spend":10000,"off":2000}]},"special":{"offers":{"cup":{"price":3800},"tea":{"price":8000}},"coupons":[]},"earlier_lows":{"cup":3000,"tea":8000}}}