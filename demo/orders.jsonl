{"quantity": 2, "payment": "cash"}
{"quantity": 1, "payment": "cash"}
{"quantity": 3, "payment": "cash", "coupon": "SAVE"}
{"quantity": 5, "payment": {"card": "4000056655665556"}, "coupon": "SALE"}
{"quantity": 4, "payment": {"card": "4242424242424242"}}
{"quantity": 0, "payment": "cash"}
{"quantity": 100, "payment": "cash", "coupon": "free"}
{"quantity": 2, "payment": {"card": "4242"}}
{"quantity": 2}
