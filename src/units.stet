// The plain values that every part of the service shares.
import json { Json }
import sql { Row }

pub type Name = Text where 1 <= it.char_count() <= 100 and not it.is_blank()

// Every amount is a whole number of its item's unit, so nothing is ever lost to rounding.
pub type Unit = g | ml | piece
pub Unit is Json
pub Unit is Row

// A migration adds these two items. Every other is a food.
pub const water_id = 1
pub const gas_id = 2
