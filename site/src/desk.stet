// The state of the apprentice's desk: the shot that's on it, and how that's being played.
import ./projector { Speed }
import ./shots { reel }

pub var shot_index = 0
pub var is_playing = true
pub var speed = Speed.full

pub live shot = reel[@shot_index]
live film = projector.projector(@shot.original.frames(), @speed, @is_playing)
pub live frame = @film.frame

pub fn open_shot(index: Int) {
  @shot_index = index
  @is_playing = true
  @film.rewind()
}

pub fn toggle_playing() { @is_playing = not @is_playing }

pub fn set_speed(chosen: Speed) { @speed = chosen }
