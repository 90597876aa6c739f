// Clocks to start from.
import ./notes { tune }
import ./score { Chime, Name, Repeat, Score, TimeOfDay, read_clock }

pub table Example | title: Str {
  castle          | "The castle"
  westminster     | "The Westminster quarters"
  nursery         | "The nursery wing"
  bare            | "A bare barrel"
}

pub fn Example.score(self) -> Score {
  var written = Score()
  origin = Int(self)
  for chime in @chimes() {
    id = written.add(chime.name, origin) else panic("an example has at most ten chimes")
    written.update(Chime { ..chime, id, origin })
  }

  written
}

fn Example.chimes(self) -> List<Chime> {
  match self {
    :castle => [
      daily("Open the gates", "06:30", "C E G C' - G C'"),
      hourly("The hour", :on_the_hour, "G C' G A F G E D C"),
      hourly("First quarter", :quarter_past, "G E D C"),
      hourly("Half hour", :half_past, "E D C D E G"),
      hourly("Third quarter", :quarter_to, "D E G A G E F D"),
      daily("Lunch", "12:20", "E F D G G A B C'"),
      daily("Feed the swans", "15:40", "A B C' A F A G E"),
      daily("Light the lamps", "22:00", "G A G E E D D C"),
    ]
    :westminster => [
      hourly("First quarter", :quarter_past, "A G F C"),
      hourly("Half hour", :half_past, "F A G C  F G A F"),
      hourly("Third quarter", :quarter_to, "A F G C  C G A F  A G F C"),
      hourly("The hour", :on_the_hour, "F A G C  F G A F  A F G C  C G A F"),
    ]
    :nursery => [
      daily("Frère Jacques", "07:00", "C D E C C D E C"),
      daily("Three blind mice", "09:00", "E D C - E D C"),
      daily("Mary's lamb", "11:00", "E D C D E E E"),
      daily("London Bridge", "14:00", "G A G F E F G"),
      daily("Ode to joy", "17:00", "E E F G G F E D C C D E"),
      daily("Twinkle, twinkle", "21:00", "C C G G A A G"),
    ]
    :bare => []
  }
}

fn daily(name: Name, at: Str, spelled: Str) -> Chime {
  time: TimeOfDay = read_clock(at) else panic("the time is misspelled")
  Chime { id: 0, name, notes: tune(spelled), time }
}

fn hourly(name: Name, repeat: Repeat, spelled: Str) -> Chime {
  Chime { id: 0, name, notes: tune(spelled), repeat }
}
