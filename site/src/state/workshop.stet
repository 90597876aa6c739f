// The chimes that are being worked on, and their barrel.
import ../rules/barrel { Barrel }
import ../rules/examples { Example }
import ../rules/score { Chime, Id }

var chosen: Id? = none

pub var current = Example.castle.score()
pub live tunes = @current.tunes()
pub live barrel = Barrel(@tunes)

// The first chime stands in until one is chosen, or if that one has gone.
pub live selected: Chime? =
  @current.chimes.first_where(chime => chime.id == @chosen) else @current.chimes.first()

pub fn select(id: Id) { @chosen = id }

pub fn add_chime() {
  var number = @current.chimes.size + 1
  while @current.chimes.any(chime => chime.name == "Chime {number}") { number += 1 }
  if @current.add("Chime {number}") is some(id) { select(id) }
}

pub fn update(chime: Chime) { @current.update(chime) }

pub fn remove(id: Id) { @current.remove(id) }
