// The network's beacons, as the operator lists them.
import json { Json }
import settings
import ./refusal { Refusal }
import ./report { Band, BeaconName, Report, Square }

// In seconds, up to a year.
pub type Cycle = Int where 1 <= it <= 366 * 86_400

pub type FormerNames = List<BeaconName> where it.size <= 8, "must have eight names at most"

pub data Beacon is Json {
  name: BeaconName,
  former_names: FormerNames = [],
  square: Square,
  band: Band,
  cycle_seconds: Cycle,
}

pub fn Beacon.names(self) -> List<BeaconName> { [@name] + @former_names }

pub spec fn Beacon.goes_by(self, name: BeaconName) -> Bool {
  name == @name or @former_names.has(name)
}

// Each beacon is here under all of its names.
pub type Beacons = Map<BeaconName, Beacon>

pub fn load(file: Path) -> Beacons { by_name(settings.json_file<List<Beacon>>(file)) }

fn by_name(list: [Beacon]) -> Beacons {
  claim if succeeds {
    every beacon in list {
      result.get(beacon.name) == beacon
        and every name in beacon.former_names { result.get(name) == beacon }
    }
  }

  claim if succeeds {
    every name, beacon in result {
      (name == beacon.name or beacon.former_names.has(name)) and list.has(beacon)
    }
  }

  // No two entries share a name, so a report is never taken for another beacon's.
  claim if succeeds {
    every i in 0..list.size {
      every j in 0..i {
        every name in list[i].names() { not list[j].names().has(name) }
      }
    }
  }

  var beacons = Beacons()
  for done, beacon in list {
    // The entries so far share no name.
    invariant every i in 0..done {
      every j in 0..i {
        every name in list[i].names() { not list[j].names().has(name) }
      }
    }

    names = beacon.names()
    for at, name in names {
      invariant every earlier in list[..done] {
        every taken in earlier.names() {
          beacons.get(taken) == earlier and not names[..at].has(taken)
        }
      }

      invariant every added in names[..at] { beacons.get(added) == beacon }

      if beacons.has(name) {
        fail settings.invalid("--beacons", "the beacon {name} is listed twice")
      }

      beacons[name] = beacon
    }
  }

  beacons
}

// Returns the beacon that the report says was heard.
pub fn sender_of(beacons: Beacons, report: Report) -> Beacon fails Refusal {
  beacon = beacons.get(report.beacon) else fail :beacon
  if beacon.band != report.band { fail :band }
  beacon
}
