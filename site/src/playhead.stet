// Moves through a list of steps, either by playing them or by going to one.

const steps_per_second = 1.1

fn prefers_stillness() -> Bool { Window.matches_media("(prefers-reduced-motion: reduce)") }

// It begins at the end, and after a moment plays back to the start unless someone takes over.
pub helper playhead(step_count: Int) {
  // This counts the steps that are done, and has a fraction while one is under way.
  pub var position = F64(step_count)
  var target = F64(step_count)
  var speed = steps_per_second
  var is_touched = false

  pub live is_at_start = @target == 0.0 and not @is_playing
  pub live is_at_end = @target == F64(step_count) and not @is_playing
  pub live is_playing = @speed == steps_per_second and @position != @target

  // The step that's under way, or else the last that was done. The first is 1.
  pub live current = @position.ceil().to_int_clamped()

  task begin {
    run while not @is_touched

    await sleep(900ms)
    if not prefers_stillness() { play() }
  }

  task glide {
    run while @position != @target

    var last_frame = await Window.next_frame()
    loop {
      now = await Window.next_frame()
      stride = @speed * min(now - last_frame, 250.0) / 1000.0
      @position = @target.clamp(@position - stride, @position + stride)
      last_frame = now
    }
  }

  fn aim(at: F64, pace: F64) {
    @target = at.clamp(0.0, F64(step_count))
    @speed = pace
    @is_touched = true
  }

  // Plays back to the start, or forward if it's there already.
  pub fn play() {
    aim(if @position == 0.0 { F64(step_count) } else { 0.0 }, steps_per_second)
  }

  pub fn hold_at(at: F64) {
    aim(at, steps_per_second)
    @position = @target
  }

  pub fn go_to(step: Int) {
    aim(F64(step), max(1.6, 1.3 * (F64(step) - @position).abs()))
    if prefers_stillness() { @position = @target }
  }

  // Quick presses add up, but a press while it's playing goes on from where it has got to.
  live setting_out = if @is_playing { @position } else { @target }

  pub fn step_back() { go_to(@setting_out.ceil().to_int_clamped() - 1) }
  pub fn step_forward() { go_to(@setting_out.floor().to_int_clamped() + 1) }
}
