// What the service can say about an address, and what a row can end up with.
import json { Json }

// Seven places is about a centimeter.
pub type Degrees = Decimal(7)
pub type Latitude = Degrees where -90 <= it <= 90
pub type Longitude = Degrees where -180 <= it <= 180
pub data Coordinates { latitude: Latitude, longitude: Longitude }

// An answer is final, so its address is never sent again. `rejected` means that the service
// wouldn't take the address as a query.
pub type Answer = found(Coordinates) | no_match | rejected
pub Answer is Json

// Why a row has no coordinates. The output has these names.
pub type Reason = no_match | rejected | empty_address | extra_cells | pending

pub type Outcome = located(Coordinates) | unlocated(Reason)

pub fn outcome_of(answer: Answer?) -> Outcome {
  match answer {
    some(:found(coordinates)) => :located(coordinates)
    some(:no_match) => :unlocated(:no_match)
    some(:rejected) => :unlocated(:rejected)
    none => :unlocated(:pending)
  }
}
