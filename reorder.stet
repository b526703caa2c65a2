// Decides when and how much to replenish a stock.

pub module

import ./parts/packs
import ./parts/units

pub type PositiveUnits = units.PositiveUnits

pub type Units = units.Units
pub type Packs = packs.Packs
