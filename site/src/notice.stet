// What's said under the sea about the player's last move, and how long it stays there.
import ./play
import ./rules/chart { Refusal }
import ./rules/grid { Tile }
import ./rules/people { People }
import ./words

pub type Notice = refusal(Refusal) | new_beach(owner: People, tile: Tile)

// What the player can do that may dismiss a notice. A command is any of the toolbar's, by button or
// by key. Dragging, lifting a finger and moving the pointer off the sea dismiss nothing.
pub type Deed =
  | pick_tool
  | press_on_sea
  | undo_or_redo
  | press_anywhere
  | give_command
  | move_focus_off_sea
  | point(from: Tile?, to: Tile)

fn Notice.outlasts(self, deed: Deed) -> Bool {
  match deed {
    :pick_tool | :press_on_sea | :undo_or_redo => false
    :press_anywhere | :give_command | :move_focus_off_sea => self is :refusal(_)
    :point(from, to) => match self {
      :refusal(_) => to == from
      :new_beach(_, tile) => to == tile
    }
  }
}

var shown: Notice? = none

pub live is_refusal = @shown is some(:refusal(_))

pub live text: Text? = @shown.map(notice => match notice {
  :refusal(refusal) => Text(refusal.reason)
  :new_beach(owner, _) => words.new_beach(owner, play.names)
})

pub fn show(notice: Notice) { @shown = notice }

// Dismisses the notice, unless it outlasts this deed.
pub fn dismiss_on(deed: Deed) {
  if @shown is some(notice) and not notice.outlasts(deed) { @shown = none }
}
