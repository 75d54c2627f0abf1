// One run of one train: where it stops and when, and who looks after which coaches.
import json { Json }
import /share/units { Kilometers, Meters, Name }

pub const max_stops = 200
const max_conductors = 32
const max_coaches = 32

// A conductor in the front coach is past a station's own position while its passengers board.
const station_reach = 1_000  // in meters

pub data Stop {
  station: Name,
  km: Kilometers,
  arrives: Moment,
  departs: Moment?,  // If this is left out, the train leaves as it arrives.
} where (departs else arrives) >= arrives, "can't depart before it arrives"

pub fn Stop.position(self) -> Meters { units.meters(@km) }
pub fn Stop.departure(self) -> Moment { @departs else @arrives }

pub data Conductor { name: Name, coaches: List<Name> }
  where 1 <= coaches.size <= max_coaches, "must have 1 to 32 coaches"

pub data Trip { name: Name, stops: List<Stop>, conductors: List<Conductor> }
  where 1 <= stops.size <= max_stops, "must have 1 to 200 stops",
    1 <= conductors.size <= max_conductors, "must have 1 to 32 conductors"

pub Trip is Json

pub table Flaw       | message: Str {
  repeated_station   | "a station is listed twice"
  repeated_conductor | "a conductor is listed twice"
  turns_around       | "the stops must run one way along the line"
  goes_back_in_time  | "each stop must be reached after the one before it is left"
}

// A train may run either up the line or down it.
pub fn Trip.flaw(self) -> Flaw? {
  claim if result is none { @is_in_order() and @conductors.all_distinct(it => it.name) }

  if has_repeats(@stops.map(stop => stop.station)) { return :repeated_station }
  if has_repeats(@conductors.map(conductor => conductor.name)) { return :repeated_conductor }
  for i in 1..@stops.size {
    if (@stops[i].position() - @stops[i - 1].position()).sign() != @direction() {
      return :turns_around
    }

    if @stops[i].arrives <= @stops[i - 1].departure() { return :goes_back_in_time }
  }

  none
}

fn has_repeats(names: [Name]) -> Bool { Set.of(names).size < names.size }

pub fn Trip.origin(self) -> Meters { @stops[0].position() }
pub fn Trip.terminus(self) -> Meters { @stops[@stops.size - 1].position() }

// Returns 1 if the train runs away from the start of the line, and -1 if it runs toward it.
pub fn Trip.direction(self) -> Int {
  if @terminus() < @origin() { -1 } else { 1 }
}

// Without a position, no stop is known to be behind the train.
pub fn Trip.is_left_behind(self, stop: Int, position: Meters?) -> Bool {
  position is some(known) and (known - @stops[stop].position()) * @direction() > station_reach
}

// A stop's position, multiplied by the direction so that it rises as the train goes on.
pub spec fn Trip.along(self, stop: Int) -> Int { @stops[stop].position() * @direction() }

// Each stop is further on than the one before it, and is reached after that one is left.
pub spec fn Trip.is_in_order(self) -> Bool {
  every i in 1..@stops.size { @is_leg_in_order(i) }
}

pub spec fn Trip.is_leg_in_order(self, to: Int) -> Bool {
  @along(to - 1) < @along(to) and @stops[to - 1].departure() < @stops[to].arrives
}
