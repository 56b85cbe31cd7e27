// The definitions that several files of tests use.

const shop_file: [u8] = embed "../examples/shop.json"
const school_file: [u8] = embed "../examples/school.json"

pub const shop: Text = shop_file.utf8_lossy()
pub const school: Text = school_file.utf8_lossy()

// A million customers and their orders, with few enough fields to add one in a line.
pub const mailing_list = `
  {"seed": 1, "types": [
    {"name": "customers", "count": 1000000, "fields": [
      {"name": "age", "kind": "number", "min": 18, "max": 90},
      {"name": "email", "kind": "text", "pattern": "c{digit*6}@example.com", "unique": true}
    ]},
    {"name": "orders", "fields": [
      {"name": "customer_id", "kind": "parent", "type": "customers", "min": 1, "max": 9}
    ]}
  ]}
  `

// Deleting shop 1 with its 9,999 sales uses up all of a member's changes.
pub const quota_filler = `
  {"seed": 1, "types": [
    {"name": "shops", "count": 1, "fields": []},
    {"name": "sales", "fields": [
      {"name": "shop", "kind": "parent", "type": "shops", "min": 9999, "max": 9999}
    ]},
    {"name": "notes", "count": 0, "fields": [{"name": "shop", "kind": "reference", "type": "shops"}]}
  ]}
  `
