// The guests' names, and the things that they write.
import ./guest_book { Topic }

pub const names: List<Text> = [
  "Amina, salt trader", "Old Bashir", "Dr. Okonkwo", "Ines, mapmaker", "Brother Anselm",
  "Yusuf, date seller", "The Widow Farrow", "Tariq, tax collector", "Mei, astronomer",
  "Captain Dray, retired", "Noor, glassblower", "Pilar, beekeeper", "Idris, courier",
  "Professor Lindqvist", "Zahra, rug dealer", "Osei, piano tuner", "Greta, geologist",
  "Little Hamid", "Madame Voss", "Farid, poet", "Sister Oda", "Kofi, well digger",
  "Leila, midwife", "Anton, hourglass maker", "Judge Rahimi", "Bea, letter writer",
  "Samir, camel doctor", "Wren, bird counter", "Dalia, spice buyer", "Mr. Pym, inspector",
  "Ravi, tinsmith", "Aunt Zohra", "Tomas, lost sailor", "Halima, surveyor", "Jun, tea merchant",
  "Count Orlo, incognito",
]

pub fn about(topic: Topic) -> [Text] {
  match topic {
    :contentment => contented
    :being_shut_in => shut_in
    :grievance(:turned_back) => turned_back
    :grievance(:thirsty) => thirsty
    :grievance(:sand_in_bed) => sand_in_bed
    :grievance(:kept_waiting) => kept_waiting
    :grievance(:rough_road) => rough_road
  }
}

const contented: List<Text> = [
  "Shook out my boots from habit. Nothing came out. Unsettling.",
  "The soup did not crunch. I asked for the recipe.",
  "A door that opens! I went in and out twice.",
  "Watched a dune go by from my window, like a ship. It did not stop.",
  "The water tasted only of water.",
  "I have crossed four deserts and this is the first that stayed outside.",
  "The host stares at the weather vane all through dinner. Otherwise faultless.",
  "Slept like a stone. A whole one, not the ground-up kind.",
  "Found one grain in the bed. Have kept it as a souvenir.",
  "I had not known that a fence could be a kind of housemaid.",
  "My camel wishes it known that she has no complaints. This is a first.",
  "The wind does the housework here. I am taking the idea home.",
  "Came for a night. Left with the same weight in my pockets.",
  "You can see the road. It is a very nice one.",
  "Heard the dunes scratching at the wall till dawn. Nobody let them in.",
  "Teeth still smooth. Will return.",
  "I was promised grit and feel a little cheated.",
  "A bed, a bucket and a door, all where the sign said they were.",
  "The innkeeper has true grit, and keeps it out of doors.",
  "Breakfast was entirely food.",
  "Blinked this morning and it made no sound.",
  "I am told there is a desert nearby.",
  "Would be stranded here again.",
  "The doormat was visible throughout my stay.",
]

const turned_back: List<Text> = [
  "Sent by post: I am told there is an inn under there.",
  "Sent by post: lovely roof.",
  "Sent by post: I saw the smoke from your chimney. It looked warm.",
  "Sent by post: your other guest, the dune, would not let me by.",
  "Sent by post: slept beside the camel. Five stars to the camel.",
  "Sent by post: please return my deposit. You seem to have plenty.",
  "Sent by post: the map says road. The map is an optimist.",
  "Sent by post: I waved for three hours. I hope you are all right.",
  "Sent by post: as mirages go, very detailed.",
  "Sent by post: I have stayed at many inns, and nearly at yours.",
]

const thirsty: List<Text> = [
  "Asked the way to the well. The host pointed at a hill.",
  "Would write more, but I have drunk the ink.",
  "All is not well.",
  "The morning tea was served dry.",
  "I could hear the bucket down there, somewhere.",
  "Washed in sand. Rinsed in sand.",
  "My tongue and the towel are now hard to tell apart.",
  "Let the bucket down. It went up.",
  "Left as a raisin. I had arrived as a grape.",
  "A dry establishment, in every sense.",
]

const shut_in: List<Text> = [
  "Opened my door this morning and found a wall. It was not there at check-in.",
  "The door opens outward. So, at present, it does not open.",
  "Could not tear myself away. I did try the door.",
  "I had asked for a late check-out, but not to be shut in for it.",
  "Knocked on my own door for three hours, from the inside.",
  "Shut in all morning. I now know how the pharaohs feel.",
  "A very secure room. Not even I could get out of it.",
  "I am told the well is lovely. I got as far as the doormat.",
  "Called for help through the keyhole, until that filled up too.",
  "Please fit a second door, in the roof.",
]

const sand_in_bed: List<Text> = [
  "Booked a single. Shared it with a dune.",
  "Turned over in the night and was thoroughly polished.",
  "The pillow was heavier in the morning.",
  "Woke up four inches nearer the ceiling.",
  "The sheets are about eighty grit.",
  "Dreamed I was an hourglass. Lower half.",
  "Something came in under the door all night, and it was the desert.",
  "Made the bed this morning. It took a spade.",
  "I asked for a firm mattress, and by dawn I had sandstone.",
  "Found a small lizard living in my blanket. He was there first.",
  "The bed has a tide line.",
  "The sandman need not have made such a point of it.",
]

const kept_waiting: List<Text> = [
  "Stood still so long that I have a lee side.",
  "The sands of time, I now know, are ordinary sand.",
  "Waited for a hill to move. To be fair, it did.",
  "There was a queue. It was me and a dune, and the dune was first.",
  "Had time to name several of the grains.",
  "Service is prompt by geological standards.",
]

const rough_road: List<Text> = [
  "Charming place. I brought most of the road in with me.",
  "The last hundred yards were the longest of the Silk Road.",
  "Lost a shoe on the approach. If it passes by, do forward it.",
  "Took the scenic route, as the other one was under it.",
  "Two steps forward, one step back, and then a good supper.",
  "I ordered a road and got a beach.",
  "My calves will remember you.",
  "Easy to find, hard to arrive at.",
]
