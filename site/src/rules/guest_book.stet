// What each guest makes of their stay. A remark is chosen by what happened to them.
import ./calendar { ticks_per_hour }
import ./guest { Stay }
import ./register { Departure, guest_count }
import ./remarks

// These go from the worst to the mildest, and each costs some stars.
pub table Grievance | stars: Int | label: Str {
  turned_back       | 5          | "Turned back"
  thirsty           | 2          | "No water"
  sand_in_bed       | 1          | "Sand in the bed"
  kept_waiting      | 1          | "Kept waiting"
  rough_road        | 1          | "A rough road"
}

// A guest doesn't mind less than these.
const long_wait = ticks_per_hour
const long_burial = 2 * ticks_per_hour
const many_rough_steps = 8

pub fn Grievance.is_felt(self, stay: Stay) -> Bool {
  match self {
    :turned_back => stay.has_turned_back
    _ if stay.has_turned_back => false
    :thirsty => not stay.has_had_water
    :sand_in_bed => stay.ticks_buried >= long_burial
    :kept_waiting => stay.ticks_waited >= long_wait
    :rough_road => stay.rough_steps >= many_rough_steps
  }
}

pub fn grievances(stay: Stay) -> List<Grievance> { Grievance.all.filter(it => it.is_felt(stay)) }

pub const most_stars = 5
pub const stars_to_be_had = guest_count * most_stars

pub fn stars_for(stay: Stay) -> Int {
  claim 0 <= result <= most_stars
  claim (result == 0) == stay.has_turned_back
  claim (result == most_stars) == every grievance: Grievance { not grievance.is_felt(stay) }

  if stay.has_turned_back { return 0 }
  var stars = most_stars
  for grievance in Grievance.all {
    if grievance.is_felt(stay) { stars -= grievance.stars }
  }

  // Even the worst night was a night under a roof.
  max(stars, 1)
}

pub fn total_stars(departures: [Departure]) -> Int { departures.sum(it => stars_for(it.stay)) }

pub fn total_turned_back(departures: [Departure]) -> Int {
  departures.count(it => it.stay.has_turned_back)
}

pub data Entry {
  key id: Int,
  name: Text,
  tick: Int,
  stars: Int,
  remark: Text,
  grievances: List<Grievance>,
}

pub type Topic = contentment | grievance(Grievance) | being_shut_in

// A guest writes about the worst thing that happened. If that was no water because they couldn't
// get out, they don't blame the well.
fn topic_of(stay: Stay) -> Topic {
  worst = grievances(stay).first() else return :contentment
  if stay.was_shut_in { :being_shut_in } else { :grievance(worst) }
}

// Nobody repeats a remark until they've run out.
pub fn entries(departures: [Departure], season_number: Int) -> List<Entry> {
  claim result.size == departures.size
  claim every index, entry in result {
    entry.id == departures[index].id and entry.stars == stars_for(departures[index].stay)
  }

  var book = List<Entry>()
  for departure in departures {
    topic = topic_of(departure.stay)
    earlier = departures[..book.size].count(other => topic_of(other.stay) == topic)
    book.push(Entry {
      id: departure.id,
      name: name_of(departure.id, season_number),
      tick: departure.tick,
      stars: stars_for(departure.stay),
      remark: in_turn(remarks.about(topic), season_number + earlier),
      grievances: grievances(departure.stay),
    })
  }

  book
}

pub fn name_of(guest_id: Int, season_number: Int) -> Text {
  in_turn(remarks.names, season_number * 7 + guest_id)
}

fn in_turn(choices: [Text], turn: Int) -> Text { choices[turn.floor_mod(choices.size)] }
