// The physical quantities that the other modules share.

pub type Celsius = F64 where -273.15 < it <= F64.max_value(), "has to be above absolute zero"
pub type Hours = F64 where 0.0 < it <= F64.max_value()

// An activation energy, in electronvolts.
pub type Energy = F64 where 0.0 < it <= F64.max_value()

// Anything less prints as 0.0000 eV. Without this margin, rounding error could pass off an energy
// of exactly zero as positive.
pub const least_positive_energy = 0.00005

// A Weibull shape that the user knows, so that it needn't be fitted.
pub type GivenShape = F64 where 0.01 <= it <= 100.0, "has to be from 0.01 to 100"

const boltzmann_ev_per_kelvin = 8.617333262e-5

// Returns 1/kT. By the Arrhenius law, life is proportional to exp(energy * coldness).
pub fn coldness(temperature: Celsius) -> F64 {
  claim 0.0 <= result <= 1e20

  1.0 / (temperature + 273.15) / boltzmann_ev_per_kelvin
}

pub proof fn hotter_is_never_colder(cooler: Celsius, hotter: Celsius) {
  require cooler <= hotter

  claim coldness(hotter) <= coldness(cooler)

  prove 1e-14 <= cooler + 273.15 <= hotter + 273.15
  prove 1.0 / (hotter + 273.15) <= 1.0 / (cooler + 273.15)
}

expect coldness(26.85).is_near(1.0 / 0.025852, 1e-4)  // At 300 K, kT is 25.852 meV.
