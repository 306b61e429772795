// Turns keys and the pointer into steering.
import widgets/shortcuts { Command }
import ./play
import ./rules/river { Side }

pub type Order = swim_up | drop_back | hint | help

pub live commands = [
  Command { id: Order.swim_up, label: "Swim up the current she's in", keys: "up" },
  Command { id: Order.drop_back, label: "Drop back to the last fork", keys: "down" },
  Command { id: Order.hint, label: "Take a hint from her instinct", keys: "h" },
  Command { id: Order.help, label: "Pause, and show this help", keys: "?" },
]

var listener = shortcuts.Listener()

// If both arrows are down, the later one wins.
var held_arrows: List<Side> = []

// The ids of the fingers, or the mouse, that are down on the water.
var dragging: List<Int> = []

table side_for(key: Str) -> Side? {
  "ArrowLeft"  => :left
  "ArrowRight" => :right
  else         => none
}

pub fn press_key(event: KeyEvent) {
  if play.place == :at_sea or play.is_over or event.alt or event.ctrl or event.meta { return }
  if side_for(event.key) is some(side) {
    event.prevent_default()
    hold_arrows(@held_arrows.filter(other => other != side) + [side])
    return
  }

  order = @listener.press(event, @commands) else return

  // A key that's still down from the last fork mustn't rush her through the next.
  if event.repeat { return }
  match order {
    :swim_up => if play.current is some(side) { play.ascend(side) }
    :drop_back => play.drop_back()
    :hint => play.take_hint()
    :help => show_help()
  }
}

pub fn show_help() {
  let_go()
  play.pause()
}

pub fn let_go() {
  hold_arrows([])
  @dragging = []
}

pub fn release_key(event: KeyEvent) {
  side = side_for(event.key) else return
  hold_arrows(@held_arrows.filter(other => other != side))
}

fn hold_arrows(take sides: List<Side>) {
  play.steer(if sides.last() is some(side) { :held(side) } else { :free })
  @held_arrows = sides
}

// A key that's let go in another window is never reported.
task let_go_on_blur {
  loop {
    await Window.wait_for(["blur"])
    let_go()
  }
}

pub fn press_pointer(event: PointerEvent) {
  if event.button == 0 { @dragging.push(event.id) }
  move_pointer(event)
}

// The width of the window stands for the width of the river.
pub fn move_pointer(event: PointerEvent) {
  if @dragging.has(event.id) {
    play.steer(:toward((2.0 * event.x / event.width - 1.0).clamp(-1.0, 1.0)))
  }
}

pub fn release_pointer(event: PointerEvent) { @dragging.retain(id => id != event.id) }
