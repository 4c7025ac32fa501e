// How much of an item the galley may use. Both the plan and the watch leaders' records go by this.
import ./units { Amount, Days, People, Ration, Total }

pub data Drinking {
  people: People,
  ml_per_person: Ration,
  drawn_today: Size,  // what has already been taken from the tanks to drink
  days_to_go: Days,   // up to and including the latest arrival
}

// The water that the tanks still have to give for so many days' drinking, starting with today.
// Drawing more than today's ration doesn't make tomorrow's any less.
pub spec fn thirst(drinking: Drinking, days: Int) -> Int {
  if days <= 0 { return 0 }
  ration = drinking.people * drinking.ml_per_person
  max(ration - drinking.drawn_today, 0) + ration * (days - 1)
}

pub fn Drinking.needed_for(self, days: Days) -> Total {
  claim result == thirst(self, days)

  if days == 0 { return 0 }
  ration = @people * @ml_per_person
  ration * days - min(@drawn_today, ration)
}

pub data Stock { aboard: Total, reserve: Amount }

// What's left for cooking once the reserve and `drinking_water` have been set aside.
pub fn Stock.for_cooking(self, drinking_water: Total) -> Total {
  // Using any amount up to the result leaves both whole, and nothing more is held back.
  claim every used: Int {
    if used > 0 {
      (used <= result) == (@aboard - used >= @reserve + drinking_water)
    }
  }

  max(@aboard - @reserve - drinking_water, 0)
}
