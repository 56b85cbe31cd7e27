{
  "seed": 42,
  "types": [
    {"name": "products", "count": 5000, "fields": [
      {"name": "title", "kind": "text", "pattern": "{adjective} {color} {product}", "unique": true},
      {"name": "sku", "kind": "text", "pattern": "{letter*3}-{digit*4}", "unique": true},
      {"name": "price", "kind": "number", "min": 4.99, "max": 250, "places": 2}
    ]},
    {"name": "customers", "count": 1000000, "fields": [
      {"name": "first_name", "kind": "text", "pattern": "{first_name}"},
      {"name": "last_name", "kind": "text", "pattern": "{last_name}"},
      {"name": "email", "kind": "text", "unique": true,
        "pattern": "{@first_name|lower}.{@last_name|lower}{digit*6}@example.com"},
      {"name": "city", "kind": "text", "pattern": "{city}"},
      {"name": "plan", "kind": "choice", "options": [
        {"value": "free", "weight": 80}, {"value": "pro", "weight": 17}, {"value": "team", "weight": 3}
      ]},
      {"name": "newsletter", "kind": "boolean", "percent_true": 30},
      {"name": "signup", "kind": "date", "from": "2020-01-01", "to": "2025-12-31"}
    ]},
    {"name": "orders", "fields": [
      {"name": "customer_id", "kind": "parent", "type": "customers", "max": 9},
      {"name": "product_id", "kind": "reference", "type": "products"},
      {"name": "quantity", "kind": "number", "min": 1, "max": 5},
      {"name": "placed", "kind": "date", "after": "customer_id.signup", "to": "2026-11-30"},
      {"name": "shipped", "kind": "date", "after": "placed", "within_days": 7, "to": "2026-12-31"}
    ]}
  ]
}
