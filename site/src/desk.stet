// What the person has asked for: a tool, a wind, and the hand's moves. Until they ask for
// anything, the rehearsal does.
import shading { Vec2, vec2 }
import ./hand { Hand, Tool }
import ./paint/scene
import ./rehearsal { Rehearsal }

pub var tool = Tool.gust
pub var wind_percent = 60
var wants_mending = false
var show: Rehearsal? = Rehearsal()

// This is none once the person has taken over.
pub live caption = @show.map(playing => playing.scene().caption)

// The sea takes one of these at each step, so that it sees even a tap that's over within a frame.
// None stands for a hand that has left the stage.
var hands: List<Hand?> = [none]

// While one finger or the space bar is down, nothing else can press.
type Presser = pointer(Int) | space_bar
var presser: Presser? = none

// Where the person's hand last was, which is where the keys move it from.
var aim = Vec2.zero()

pub fn toggle_rehearsal() {
  if @show is none { (@show, @wants_mending) = (Rehearsal(), true) } else { take_over() }
}

// The rehearsal's hand leaves first, so that its gesture doesn't run on into the person's.
fn take_over() {
  if @show.take() is not none { drop_hand() }
}

// Forgets the press that's under way, and any moves that the sea hasn't seen.
pub fn drop_hand() { (@presser, @hands) = (none, [none]) }

pub fn pick_up(chosen: Tool) {
  take_over()
  @tool = chosen
  if @hands is [.., some(latest)] { queue(Hand { ..latest, tool: chosen }) }
}

pub fn ask_to_mend() {
  take_over()
  @wants_mending = true
}

// Returns true once for each request.
pub fn take_request_to_mend() -> Bool { replace(edit @wants_mending, false) }

pub fn set_wind(percent: Int) {
  take_over()
  @wind_percent = percent
}

pub fn press(event: PointerEvent) {
  if @presser is not none or event.button != 0 { return }
  take_over()
  @presser = Presser.pointer(event.id)
  queue(hand_of(event))
}

pub fn release(event: PointerEvent) {
  if @presser != Presser.pointer(event.id) { return }
  @presser = none
  queue(hand_of(event))
}

pub fn cancel(event: PointerEvent) {
  if @presser != Presser.pointer(event.id) { return }
  @presser = none
  queue(none)
}

pub fn move(event: PointerEvent) {
  if @presser is none or @presser == Presser.pointer(event.id) { queue(hand_of(event)) }
}

pub fn leave() {
  if @presser is none { queue(none) }
}

// An arrow moves the hand two threads, which is far enough to count as a drag.
table stride_of(key: Str) -> Vec2? {
  "ArrowLeft"  => vec2(-2, 0)
  "ArrowRight" => vec2(2, 0)
  "ArrowUp"    => vec2(0, -2)
  "ArrowDown"  => vec2(0, 2)
  " "          => Vec2.zero()
  else         => none
}

pub fn press_key(event: KeyEvent) {
  stride = stride_of(event.key) else return
  if event.alt or event.ctrl or event.meta or @presser is some(:pointer(_)) { return }
  event.prevent_default()
  take_over()
  if event.key == " " and not event.repeat { @presser = Presser.space_bar }
  at = scene.keep_in_sight(@aim + stride)
  queue(Hand { tool: @tool, at, is_pressed: @presser is not none })
}

pub fn release_key(event: KeyEvent) {
  if event.key != " " or @presser != Presser.space_bar { return }
  @presser = none
  queue(Hand { tool: @tool, at: @aim })
}

// The stage would never hear the space bar come up.
pub fn lose_focus() {
  if @presser == Presser.space_bar { drop_hand() }
}

// A move takes the place of the move before it, but never of a press or a release.
fn queue(next: Hand?) {
  if @hands is [.., before, last]
      and is_pressed(before) == is_pressed(last)
      and is_pressed(last) == is_pressed(next) {
    _ = @hands.pop()
  }

  @hands.push(next)
  if next is some(moved) { @aim = moved.at }
}

fn is_pressed(queued: Hand?) -> Bool { queued?.is_pressed == true }

// The hand for the sea's next step. This also moves the rehearsal on.
pub fn next_hand() -> Hand? {
  if edit @show is some(playing) {
    playing.step()
    @wind_percent = playing.scene().wind_percent
    if playing.wants_mending() { @wants_mending = true }
    return playing.hand()
  }

  // The last hand stays where it is until there's another.
  if @hands.size > 1 { @hands.remove(0) } else { @hands[0] }
}

fn hand_of(event: PointerEvent) -> Hand {
  camera = scene.camera(event.width, event.height)
  across = vec2(F32(event.x / max(event.width, 1.0)), F32(event.y / max(event.height, 1.0)))
  Hand { tool: @tool, at: camera.top_left + across * camera.size, is_pressed: @presser is not none }
}
