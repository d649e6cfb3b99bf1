// Pool chemistry as handbooks print it, for the tests to compare with. It shares no code with the
// program.
import ./water { Water }

pub fn index(water: Water) -> F64 {
  a = (F64(water.dissolved_solids).log10() - 1.0) / 10.0
  b = -13.12 * (F64(water.temperature_celsius) + 273.15).log10() + 34.55
  c = F64(water.calcium_hardness).log10() - 0.4
  d = (F64(water.total_alkalinity) - F64(water.cyanuric_acid) / 3.0).log10()
  F64(water.ph) - ((9.3 + a + b) - (c + d))
}
