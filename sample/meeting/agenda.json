{
  "date": "2026-11-18",
  "motions": [
    {"id": "1", "title": "Ban short-term rentals", "kind": "amendment"},
    {"id": "2", "title": "Levy for the roof", "kind": "assessment"},
    {"id": "3", "title": "Change the manager", "kind": "ordinary"},
    {"id": "4", "title": "Enclose the West balconies", "kind": "alteration", "buildings": ["West"]},
    {"id": "5", "title": "Remove the treasurer", "kind": "removal"},
    {"id": "6", "title": "Repaint the lobbies", "kind": "ordinary"}
  ]
}
