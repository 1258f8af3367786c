{
  "date": "2026-11-18",
  "motions": [
    {"id": "1", "title": "Enclose the balconies", "kind": "alteration"},
    {"id": "2", "title": "Ban short rentals", "kind": "amendment"}
  ]
}
