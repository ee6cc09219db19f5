# untested

A Stet package that shows what your examples leave untested. Give it a JSON Schema and your sample documents. It reports the branches, boundaries and optional fields that none of them exercises, and picks a small subset that covers as much as they all do.

## Try the demo
demo/main.stet surveys a file of JSON Lines:

    stet build demo/main.stet -o tmp/demo
    tmp/demo demo/order.json demo/orders.jsonl

```text
Covered 11 of 21 goals, with 9 documents (4 invalid).
Uncovered:
  #/properties/coupon/pattern: broken alone ("^[A-Z]{4}$")
  #/properties/payment/anyOf/0/enum/1: alternative chosen ("invoice")
  #/properties/payment/anyOf/1/properties/card/minLength: limit reached (12)
  #/properties/payment/anyOf/1/required/0: broken alone ("card")
  #/properties/payment/anyOf/1/type: broken alone ("object")
  #/properties/quantity/maximum: limit reached (99)
  #/properties/quantity/maximum: broken alone (99)
  #/properties/quantity/type: broken alone ("integer")
  #/required/0: broken alone ("quantity")
  #/type: broken alone ("object")
Worth keeping:
  line 2: valid, needed for 4 goals
  line 4: valid, needed for 2 goals
  line 6: invalid, needed for 1 goal
  line 8: invalid, needed for 2 goals
  line 9: invalid, needed for 1 goal
```
