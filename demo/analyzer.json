{
  "rack_positions": 12,
  "urgent_positions": 0,
  "dead_volume_ul": 50,
  "dose_seconds": 6,
  "wash_seconds": 10,
  "read_seconds": 4,
  "carryover": 0.002,
  "tests": {
    "nitrate": { "sample_ul": 100, "reaction_seconds": 300, "max_reading": 50, "dilutions": [5, 20] },
    "phosphate": { "sample_ul": 120, "reaction_seconds": 180, "max_reading": 5, "dilutions": [4, 10, 40] },
    "ammonium": { "sample_ul": 80, "reaction_seconds": 420, "max_reading": 2, "dilutions": [4, 16] },
    "iron": { "sample_ul": 60, "reaction_seconds": 60, "max_reading": 3, "dilutions": [3, 12] }
  },
  "incompatible": [["nitrate", "ammonium"], ["phosphate", "iron"]]
}
