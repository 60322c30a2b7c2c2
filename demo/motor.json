{
  "speed": [
    { "at_ms": 0, "rpm": 0 },
    { "at_ms": 1000, "rpm": 1500 },
    { "at_ms": 6000, "rpm": 1500 }
  ],
  "wander": [
    { "percent": 2, "hz": 0.4 },
    { "percent": 0.3, "hz": 1.7 }
  ],
  "sensor": {
    "jitter_us": 5,
    "dropouts": [{ "from_ms": 3400, "to_ms": 3450 }]
  }
}
