import ./notes { tune }

expect clock_text(9 * 60 + 5) == "09:05"
expect read_clock("") is none and read_clock("24:00") is none and read_clock("10:60") is none
expect Chime { id: 0, name: "  " }.title() == "Unnamed chime"

test "a time reads back" (time: TimeOfDay) { expect read_clock(clock_text(time)) == time }

test "there's room for ten chimes, and a removed one's id is used again" {
  var score = Score()
  for id in 0..10 { expect score.add("Bell", 0) == id }
  expect score.add("One too many", 0) is none
  score.remove(4)
  expect score.add("New", 0) == 4
  expect score.chimes.map(chime => chime.id) == [0, 1, 2, 3, 5, 6, 7, 8, 9, 4]
}

test "a change to a chime that has gone is ignored" {
  var score = Score()
  score.update(Chime { id: 0, name: "Gone", notes: tune("C") })
  expect score.chimes == []
}

test "saved text that breaks a rule is refused" {
  lunch = `{"id":0,"name":"Lunch","notes":["c","rest"]}`
  expect json.try_decode<Score>("\{\"chimes\":[{lunch}]}")?.tunes() == [tune("C -")]
  expect json.try_decode<Score>("\{\"chimes\":[{lunch},{lunch}]}") is none
}

test "a save is refused if its locks are off its notes or out of order, or its room out of range" {
  saved = `{"chimes":[{"id":0,"name":"Lunch","notes":["c","rest"],"locks":[0,1]}],"room":160}`
  expect json.try_decode<Score>(saved)?.chimes[0].locks == [0, 1]
  for locks in ["[2]", "[-1]", "[1,0]", "[1,1]"] {
    expect json.try_decode<Score>(saved.replace("[0,1]", locks)) is none
  }

  for room in ["0", "161", "3.5"] {
    expect json.try_decode<Score>(saved.replace("160", room)) is none
  }
}
