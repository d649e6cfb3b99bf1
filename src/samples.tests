// Water for the tests to start from.
import ./water { Water }

pub const ideal = Water {
  ph: 7.5,
  total_alkalinity: 100,
  calcium_hardness: 300,
  cyanuric_acid: 30,
  dissolved_solids: 1000,
  temperature_celsius: 27,
}
