// All that the picture shows, whether it's happening now or being replayed.
import ../rules/airflow { Airflow }
import ../rules/calendar
import ../rules/fences { Fence, FenceId, Fences }
import ../rules/grounds { Door }
import ../rules/guest { Guest }
import ../rules/news { Plea, plea_of, pleading_guests, should_plead }
import ../rules/season { Season }
import ../rules/weather { Strength }
import ./broom { Pose }

pub data Scene {
  depths: List<Int>,
  air: Airflow,
  strength: Strength,
  hour: F64,
  fences: Fences,
  beds_taken: List<Door>,
  sign: Door?,
  walkers: List<Guest> = [],
  pleas: List<(Guest, Plea)> = [],
  // The share of a tick that has gone by since the last one.
  since_tick: F64 = 0.0,
  // The wind whose shelters and lanes are marked, if any is.
  wind_map: Airflow? = none,
  highlighted: FenceId? = none,
  // Where the player is holding a fence that has no room there.
  refused: Fence? = none,
  broom: Pose? = none,
  // The dunes take about this many seconds to catch up with their depths.
  lag: F64 = 0.4,
}

pub fn Scene.of(season: Season) -> Scene {
  // The map and the time-lapse have a plea for just those guests who should plead.
  claim result.pleas.map(it => it.0)
    == season.register.guests.filter(guest => should_plead(guest, season))

  Scene {
    depths: season.sand.depths,
    air: season.air,
    strength: season.weather().strength,
    hour: calendar.hour_of(season.tick),
    fences: season.fences,
    beds_taken: season.register.beds_taken(),
    sign: season.sign,
    walkers: season.register.guests.filter(guest => guest.is_outside()),
    pleas: pleading_guests(season).map(guest => (guest, plea_of(guest, season))),
    wind_map: season.air,
  }
}

// A replay is in steady daylight, since a night every two seconds would be a flicker.
pub fn Scene.for_replay(take self) -> Scene {
  walkers = @walkers.map(guest => Guest { ..guest, route: [] })
  Scene { ..self, hour: 12.0, walkers, wind_map: none, lag: 0.07 }
}
