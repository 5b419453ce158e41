// Where the streets run on the map, and where along them each walker is.
import ./folk { Gait, Person }

pub const width = 960
pub const height = 440

pub const streets =
  "M0 125H960M0 270H960M0 415H960M30 125V415M250 125V415M480 270V415M710 125V415M930 125V415"

pub data Spot { x: F64, y: F64 }

// A daily walk goes round a rectangle of streets.
data Round { left: Int, top: Int, right: Int, bottom: Int }

fn round(left: Int, top: Int, right: Int, bottom: Int) -> Round {
  Round { left, top, right, bottom }
}

// Those who walk further go round more of the town.
fn rounds(gait: Gait) -> List<Round> {
  match gait {
    :light => [
      round(710, 125, 930, 270), round(30, 125, 250, 270), round(30, 270, 250, 415),
      round(250, 270, 480, 415), round(480, 270, 710, 415), round(710, 270, 930, 415),
    ]
    :middling => [
      round(30, 125, 250, 415), round(250, 125, 710, 415), round(710, 125, 930, 415),
      round(250, 125, 710, 270),
    ]
    :heavy => [round(30, 125, 930, 415), round(30, 125, 710, 415), round(250, 125, 930, 415)]
  }
}

// The spot that's `distance` clockwise from the top left corner.
fn Round.spot_at(self, distance: F64) -> Spot {
  (across, down) = (F64(@right - @left), F64(@bottom - @top))
  lap = 2.0 * (across + down)
  along = distance - (distance / lap).floor() * lap
  Spot {
    x: F64(@left) + min(along, across) - (along - across - down).clamp(0.0, across),
    y: F64(@top) + (along - across).clamp(0.0, down) - max(along - 2.0 * across - down, 0.0),
  }
}

fn distance_walked(person: Person, seconds: F64) -> F64 { seconds * F64(person.pace) / 300.0 }

pub fn is_mid_step(person: Person, seconds: F64) -> Bool {
  (distance_walked(person, seconds) * 0.6 + F64(Int(person))).sin() > 0.0
}

// Each person has their own starting point, direction and side of the street.
pub fn walking_spot(person: Person, seconds: F64) -> Spot {
  number = Int(person)
  choices = rounds(person.gait())
  direction = if number % 5 < 3 { 1.0 } else { -1.0 }
  distance = F64(number * 113) + direction * distance_walked(person, seconds)
  spot = choices[number % choices.size].spot_at(distance)
  side = F64(number % 7 - 3) * 2.4
  Spot { x: spot.x + side, y: spot.y + side }
}

// The queue winds back and forth across the square, and packs closer as it grows.
pub fn queue_spot(place: Int, length: Int) -> Spot {
  (row, seat) = (place / 9, place % 9)
  row_gap = min(27.0, 84.0 / F64(max(1, (length - 1) / 9)))
  Spot {
    x: 428.0 + F64(if row % 2 == 0 { seat } else { 8 - seat }) * 19.0,
    y: 248.0 - F64(row) * row_gap,
  }
}

test "a walk follows the four sides of its round, in either direction" {
  block = round(10, 20, 110, 70)
  spots = [30.0, 120.0, 180.0, 290.0, -10.0].map(distance => block.spot_at(distance))
  expect spots.map(spot => (spot.x, spot.y))
    == [(40.0, 20.0), (110.0, 40.0), (80.0, 70.0), (10.0, 30.0), (10.0, 30.0)]
}

test "the whole town could queue in the square" {
  spot = queue_spot(each(0..80), 80)
  expect 420.0 < spot.x < 590.0 and 160.0 < spot.y < 255.0
}
