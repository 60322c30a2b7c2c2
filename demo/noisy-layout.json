{
  "columns": 360,
  "bits": 4,
  "serial_hz": 12000000,
  "light_mm": 1.6,
  "arms": [
    { "degrees": 0, "lights": 32, "first_mm": 1, "last_mm": 125 },
    { "degrees": 180, "lights": 32, "first_mm": 127, "last_mm": 3 }
  ],
  "controller": { "debounce_us": 500, "max_strays": 2, "relight": true }
}
