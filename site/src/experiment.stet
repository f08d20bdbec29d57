// A test of the design: one run that's shown shake by shake, and then the quick trials.
import random
import ./batch { Batch }
import ./choice
import ./design { dice_count }
import ./logbook
import ./progress
import ./run { Roll, roll_dice }
import ./scene { Motion, Pose, Scene }
import ./sound
import ./tally { trial_count }
import ./workbench

const slowest_shake_ms = 1000.0
const fastest_shake_ms = 380.0

// The trials are spread over this long, so that the histogram is seen to grow.
const trials_ms = 2000.0

pub type Phase = ready | playing | paused | trials | finished

var rng = random.new(Random.bytes(8).load_le64(0))
var prefers_stillness = Window.matches_media("(prefers-reduced-motion: reduce)")
var shaken_scene: Scene? = none
var motion: Motion? = none
var begun_batch: Batch? = none
pub var phase = Phase.ready

pub live scene = @shaken_scene else Scene(workbench.design, first_roll())
pub live batch = Batch(choice.chosen.challenge, workbench.design, begun: @begun_batch)
pub live poses = List.filled_by(dice_count, die => pose_of(die))

// Changing the design or the challenge abandons the run and its trials.
tested claim @scene.run.design == workbench.design

tested claim if @begun_batch is some(begun) {
  begun.design == workbench.design and begun.challenge == choice.chosen.challenge
}

// The verdict is up just when every trial is in.
tested claim (@phase == :finished) == (@batch.tally.times.size == 500)

// The shake that's being shown is the very next one, however the buttons were pressed.
tested claim if @motion is some(motion) {
  motion.after.run.shakes == @scene.run.shakes + 1 and every die, place in @scene.run.dice {
    motion.after.run.dice[die] == workbench.design.destination(place, motion.after.roll[die])
  }
}

// The faces that the dice show before the first shake, which decide nothing.
fn first_roll() -> Roll {
  var fixed = random.new(30)
  roll_dice(edit fixed)
}

fn pose_of(die: Int) -> Pose {
  if @motion is some(motion) and not @prefers_stillness {
    motion.pose(die, @scene, workbench.layout, workbench.chutes)
  } else {
    @scene.at_rest(die, workbench.layout)
  }
}

// Puts the dice back in the first tray, and abandons whatever was under way.
pub fn reset() {
  @phase = :ready
  @motion = none
  @begun_batch = none
  @shaken_scene = none
}

pub fn play_or_pause() {
  if @scene.run.is_over() { reset() }
  @phase = if @phase == :playing { :paused } else { :playing }
}

pub fn shake_once() {
  if @phase == :trials { return }
  if @scene.run.is_over() { reset() }
  @phase = :paused
  end_shake()
  if not @scene.run.is_over() { begin_shake() }
}

pub fn skip_ahead() {
  if @phase == :trials { return }
  if @scene.run.is_over() { reset() }
  end_shake()
  while not @scene.run.is_over() { show(next_scene()) }
}

task animate {
  run while @phase is :playing | :trials or @motion is not none

  var last_frame = await Window.next_frame()
  loop {
    now = await Window.next_frame()

    // A hidden tab gets no frames, so a long gap counts as a short one.
    milliseconds = min(now - last_frame, 250.0)
    if @phase == :trials { advance_trials(milliseconds) } else { advance_run(milliseconds) }
    last_frame = now
  }
}

fn advance_trials(milliseconds: F64) {
  var advanced = @batch
  due = (F64(trial_count) * milliseconds / trials_ms).to_int_clamped(
    1,
    trial_count - advanced.tally.times.size,
  )
  for _ in 0..due { advanced.run_trial(edit @rng) }
  @begun_batch = advanced
  if advanced.tally.is_complete() { finish(advanced) }
}

fn finish(batch: Batch) {
  @phase = :finished
  workbench.note_verdict()
  logbook.record(batch)
  if batch.has_passed() { progress.mark_passed(batch.challenge) }
}

fn advance_run(milliseconds: F64) {
  if @phase == :playing and @motion is none { begin_shake() }
  step = milliseconds / shake_duration()
  if edit @motion is some(motion) { motion.progress += step }
  if @motion is some(motion) and motion.progress >= 1.0 { end_shake() }
}

// A run starts slowly enough to follow, and then picks up speed.
fn shake_duration() -> F64 {
  if @phase == :paused { return slowest_shake_ms }
  max(slowest_shake_ms - 100.0 * F64(@scene.run.shakes), fastest_shake_ms)
}

fn next_scene() -> Scene {
  roll = roll_dice(edit @rng)
  @scene.shaken(roll)
}

fn begin_shake() {
  sound.rattle(dice_count - @scene.run.count_in(:pan))
  @motion = Motion { after: next_scene() }
}

fn end_shake() {
  if @motion.take() is some(ended) { show(ended.after) }
}

fn show(shaken: Scene) {
  @shaken_scene = shaken
  if @scene.run.has_rung() { sound.ring() }
  if @scene.run.is_over() { @phase = :trials }
}
