{
  "seed": -7,
  "types": [
    {"name": "campuses", "count": 2, "fields": [
      {"name": "is_main", "kind": "boolean", "unique": true},
      {"name": "address", "kind": "text", "pattern": "{digit*2} {street}, {city}, {country}"}
    ]},
    {"name": "houses", "count": 3, "fields": [
      {"name": "campus", "kind": "reference", "type": "campuses"},
      {"name": "mascot", "kind": "choice", "unique": true, "options": [
        {"value": "owl"}, {"value": "fox"}, {"value": "hare"}, {"value": "otter"}
      ]},
      {"name": "sponsor", "kind": "text", "pattern": "{company} {{{color|lower}}"}
    ]},
    {"name": "courses", "count": 1001, "fields": [
      {"name": "number", "kind": "number", "min": 1000, "max": 2000, "unique": true},
      {"name": "curve", "kind": "number", "min": -2.5, "max": 2.5, "places": 3, "unique": true},
      {"name": "opens", "kind": "date", "from": "1968-01-01", "to": "1972-12-31", "unique": true},
      {"name": "closes", "kind": "date", "after": "opens", "to": "1975-06-30"},
      {"name": "level", "kind": "choice", "options": [
        {"value": "basic", "weight": 3}, {"value": "retired", "weight": 0}, {"value": "advanced"}
      ]}
    ]},
    {"name": "students", "fields": [
      {"name": "name", "kind": "text", "pattern": "{first_name} {last_name}"},
      {"name": "course", "kind": "parent", "type": "courses", "min": 5, "max": 30, "listed_as": "roll"},
      {"name": "house", "kind": "reference", "type": "houses", "listed_as": "members"},
      {"name": "boards", "kind": "boolean"},
      {"name": "enrolled", "kind": "date", "after": "course.opens", "within_days": 30, "to": "1973-01-15"}
    ]},
    {"name": "exams", "fields": [
      {"name": "student", "kind": "parent", "type": "students", "min": 2, "max": 2},
      {"name": "sat", "kind": "date", "after": "student.enrolled", "to": "1975-06-30"}
    ]},
    {"name": "visits", "count": 1000000000000, "fields": [
      {"name": "student", "kind": "reference", "type": "students"},
      {"name": "token", "kind": "text", "pattern": "{hex*32}", "unique": true},
      {"name": "ticket", "kind": "number", "min": -999999999999999, "max": 999999999999999, "unique": true}
    ]}
  ]
}
