{
  "sprites": [
    {"name": "coin", "appearances": 40, "frames": ["coin.txt"]},
    {"name": "ship", "appearances": 12, "frames": ["ship-1.txt", "ship-2.txt"]},
    {"name": "sword", "appearances": 2, "frames": ["sword.txt"]},
    {"name": "crate", "appearances": 25, "frames": ["crate.txt"]}
  ]
}
