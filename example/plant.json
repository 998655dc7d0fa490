{
  "reserve_grams": 500,
  "period_seconds": 60,
  "capacity_grams": 10000,
  "skids": [
    {"name": "north", "band": {"floor": 37.5, "ceiling": 39}, "max_draw_grams": 900},
    {"name": "south", "band": {"floor": 37, "ceiling": 37.6}, "max_draw_grams": 400}
  ]
}
