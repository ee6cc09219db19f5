{
  "type": "object",
  "required": ["quantity", "payment"],
  "properties": {
    "quantity": {"type": "integer", "minimum": 1, "maximum": 99},
    "coupon": {"pattern": "^[A-Z]{4}$"},
    "payment": {
      "anyOf": [
        {"enum": ["cash", "invoice"]},
        {"type": "object", "required": ["card"], "properties": {"card": {"minLength": 12}}}
      ]
    }
  }
}
