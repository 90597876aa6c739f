import ./notes { tune }
import ./score { clock_text }

fn times(chimes: [Chime]) -> List<Text> {
  cues(chimes).map(cue => "{chimes[cue.index].name} {clock_text(time_at(cue.minute))}")
}

const bell = Chime { id: 0, name: "Bell", notes: tune("C") }

expect times([Chime { ..bell, notes: [] }]) == []

test "the day starts at dawn, and ties go by the list" {
  chimes = [("Owl", 5 * 60 + 59), ("Ghost", 0), ("Cock", 6 * 60), ("Hen", 6 * 60)].map(
    ((name, time)) => Chime { ..bell, name, time }
  )
  expect times(chimes) == ["Cock 06:00", "Hen 06:00", "Ghost 00:00", "Owl 05:59"]
}

test "an hourly chime rings twelve times, from eight to eight" {
  hours = times([Chime { ..bell, repeat: :on_the_hour }])
  expect hours.size == 12 and hours[0] == "Bell 08:00" and hours[11] == "Bell 19:00"
  expect times([Chime { ..bell, repeat: :quarter_to }]).last() == "Bell 19:45"
}

test "a daily chime rings once, whatever its time" (time: TimeOfDay) {
  expect times([Chime { ..bell, time }]) == ["Bell {clock_text(time)}"]
}
