// The chimes that are being worked on, and their barrel. editing.stet changes them.
import ../rules/barrel { Barrel }
import ../rules/room { Fit }
import ./saving

pub live current = saving.saved
pub live tunes = @current.tunes()
pub live locks = @current.locks()
pub live room = @current.room
pub live barrel = Barrel(@tunes)
pub live fit: Fit? = @room.map(steps => room.fit(@barrel.size(), steps))
