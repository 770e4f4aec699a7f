// What the service can say about an address, and what a row can end up with.
import json { Json }

// Seven places is about a centimeter.
pub type Degrees = Decimal(7)
pub type Latitude = Degrees where -90 <= it <= 90
pub type Longitude = Degrees where -180 <= it <= 180

// Nominatim's scale, which goes from a continent to a house.
pub type Rank = Int where 0 <= it <= 30

// The service may give no rank or name, and older checkpoints have neither.
pub data Place { latitude: Latitude, longitude: Longitude, rank: Rank? = none, name: Text? = none }

// How exact a place is, from the most exact. The output has these names.
pub table Level | lowest_rank: Rank {
  building      | 28
  street        | 26
  locality      | 13
  region        | 0
}

// Returns none if it's unknown.
pub fn Place.precision(self) -> Level? {
  rank = try @rank
  Level.all.first_where(level => rank >= level.lowest_rank)
}

// An answer is final, so its address is never sent again. `rejected` means that the service
// wouldn't take the address as a query.
pub type Answer = found(Place) | no_match | rejected
pub Answer is Json

// Why a row has no coordinates. The output has these names.
pub type Reason = no_match | rejected | empty_address | extra_cells | pending

pub type Outcome = located(Place) | unlocated(Reason)

pub fn outcome_of(answer: Answer?) -> Outcome {
  match answer {
    some(:found(place)) => :located(place)
    some(:no_match) => :unlocated(:no_match)
    some(:rejected) => :unlocated(:rejected)
    none => :unlocated(:pending)
  }
}
