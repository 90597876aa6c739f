import ./score { read_clock }

fn at(time: Str) -> Chime {
  Chime { id: 0, name: "Bell", time: read_clock(time) else panic("the time is misspelled") }
}

expect rows([]) == []
expect rows([at("12:23"), at("12:00"), at("12:00")]) == [0, 1, 2]
expect rows([at("12:00"), at("13:59"), at("14:00")]) == [0, 1, 0]
expect rows([at("05:59"), at("06:00"), at("23:59"), at("00:00")]) == [0, 0, 0, 1]
expect rows([Chime { ..at("12:00"), repeat: :on_the_hour }, at("12:00")]) == [0, 0]
