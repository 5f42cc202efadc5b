// Takes up the gym's file at startup.
part of floor

// Why a gym's file can't be taken up yet.
pub type Misfit = station_in_use(Name) | plates_in_use(Weight)

// Whether these are the gym's plates and stations, in the order of its file.
spec fn Floor.is_fitted_with(self, equipment: Gym) -> Bool {
  @stock == equipment.plates
    and @stations.size == equipment.stations.size
    and every at, listed in equipment.stations {
      @stations[at].name == listed.name and @stations[at].bar == listed.bar
    }
}

// Takes up the gym's plates and stations, and keeps the rounds that are under way.
pub fn Floor.refit(edit self, equipment: Gym) fails Misfit {
  claim never panics
  claim if fails { self == old self } else { @is_fitted_with(equipment) }

  // A station that's on a round keeps it, and its bar.
  claim every station in old @stations {
    if station.activity is :lifting(_) { @stations.has(station) }
  }

  // No round is made up, no clear is forgotten, and a new station is idle.
  claim every station in @stations {
    station.activity == ((old self).station_named(station.name)?.activity else :idle)
  }

  // A restart with the same file always works, and changes nothing.
  claim if (old self).is_fitted_with(equipment) { succeeds and self == old self }

  for station in @stations {
    is_kept = equipment.stations.has(gym.Station { name: station.name, bar: station.bar })
    if station.activity is :lifting(_) and not is_kept { fail :station_in_use(station.name) }
  }

  stations: Stations = equipment.stations.map(listed => {
    activity = @stations.first_where(station => station.name == listed.name)?.activity else :idle
    Station { name: listed.name, bar: listed.bar, activity }
  })

  for plates in equipment.plates {
    if 2 * pairs_held(stations, plates.weight) > plates.count { fail :plates_in_use(plates.weight) }
  }

  if stations.first_where(station => not station.uses_only(equipment.plates)) is some(station) {
    fail :station_in_use(station.name)
  }

  self = Floor { stock: equipment.plates, stations }
}
