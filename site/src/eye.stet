// The state of eye training: the round that's under way, and which of its clips is playing.
import ./navigation
import ./projector { leader }
import ./quality { Quality }
import ./round { Clip, Deal, Round }
import ./saved
import ./shots { Scene }

pub var current = new_round(:easing)

pub live is_answered = @current.picked is not none
live clip_frames = @current.pair().wanted.frames()

// The clips take turns, since side by side one would simply be seen to trail the other. Once
// they're answered they play together, for that very reason.
live second_start = if @is_answered { 0 } else { @clip_frames + leader }

live film = projector.projector(@second_start + @clip_frames, :full, navigation.screen == :eye)

pub live is_playing = @film.is_playing

pub fn frame_of(clip: Clip) -> Int {
  if clip == :first { @film.frame } else { @film.frame - @second_start }
}

fn random_deal() -> Deal {
  Deal {
    scene: Scene.all[Random.below(Scene.all.size)],
    wanted: Clip.all[Random.below(2)],
    late: 3 + Random.below(5),
  }
}

fn new_round(quality: Quality) -> Round {
  Round(quality, saved.so_far.staircase(quality), random_deal())
}

live saved_staircase = saved.so_far.staircase(@current.quality)

// If the level is changed from outside the round, as by another tab, the next answer mustn't undo
// that.
task follow_saved_level {
  restart on @saved_staircase

  if @saved_staircase != @current.staircase { restart_round() }
}

pub fn restart_round() {
  @current = new_round(@current.quality)
  @film.rewind()
}

pub fn start_round(quality: Quality) {
  @current = new_round(quality)
  present()
}

// Takes up a round in this quality if one is under way, and otherwise starts one.
pub fn train(quality: Quality) {
  if quality != @current.quality or @current.is_over() { start_round(quality) }
  navigation.go_to(:eye)
}

pub fn pick(clip: Clip) {
  if not @current.pick(clip) { return }
  saved.add_answer(@current.quality, @current.is_answered_right())
  @film.cue()
}

pub fn next_pair() {
  @current.deal_next(random_deal())
  present()
}

pub fn toggle_playing() { @film.toggle_playing() }

// On a phone, the buttons that lead here are below both clips.
fn present() {
  @film.cue()
  Window.scroll_into_view("question")
}
