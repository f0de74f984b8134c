// The keyboard's shortcuts.
import widgets/shortcuts { Command, Listener }
import ./game
import ./pressing
import ./stage

pub type Verb = turn_left | turn_right | bud_above | bud_below | grow | cut

// As a constant, this list would stop the claims in app.stet from being proved.
pub live commands: List<Command<Verb>> = [
  Command { id: Verb.turn_left, label: "Turn left", keys: "left" },
  Command { id: Verb.turn_right, label: "Turn right", keys: "right" },
  Command { id: Verb.bud_above, label: "Choose the bud above", keys: "up" },
  Command { id: Verb.bud_below, label: "Choose the bud below", keys: "down" },
  Command { id: Verb.grow, label: "Grow a leaf", keys: "g" },
  Command { id: Verb.cut, label: "Cut above the chosen bud", keys: "c" },
]

var listener = Listener()

pub fn press(event: KeyEvent) {
  verb = @listener.press(event, @commands) else return
  match verb {
    :turn_left => stage.turn(-1)
    :turn_right => stage.turn(1)
    :bud_above => stage.show_bud(game.chosen + 1)
    :bud_below => stage.show_bud(game.chosen - 1)
    :grow => game.grow()
    :cut => pressing.take_shortcut(event)
  }
}
