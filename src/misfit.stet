// What the limits on a load's weight have in common. screening.stet lists them.

pub type Misfit = too_heavy | too_light

// Truck scales read in steps of 10 or 20 kg, and a few bins may hold anything.
pub const slack_kg = 100
