{
  "title": "The Harbour",
  "caption_fps": 25,
  "projection_fps": 20,
  "reels": [
    {"frames": 15000, "missing": [{"from": 1500, "frames": 100}]},
    {"frames": 12000}
  ]
}
