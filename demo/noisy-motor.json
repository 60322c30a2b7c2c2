{
  "speed": [
    { "at_ms": 0, "rpm": 1500 },
    { "at_ms": 2000, "rpm": 1500 }
  ],
  "sensor": {
    "jitter_us": 5,
    "bounces_us": [120, 300],
    "false_pulses_ms": [630],
    "dropouts": [{ "from_ms": 1290, "to_ms": 1310 }]
  }
}
