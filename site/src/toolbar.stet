// The buttons under the sea, and their shortcuts.
import icons { Icon }
import widgets/shortcuts { Command }
import ./editing
import ./notice
import ./play
import ./rules/tools { Tool }

pub type Action = choose(Tool) | undo | redo | pause | hurry

pub const commands: List<Command<Action>> = [
  Command { id: :choose(:raise), label: "Raise land", keys: "1" },
  Command { id: :choose(:dig), label: "Dig", keys: "2" },
  Command { id: :choose(:turn_beach), label: "Move beach", keys: "3" },
  Command { id: :choose(:add_beach), label: "Add beach", keys: "4" },
  Command { id: :undo, label: "Undo", keys: "mod+z" },
  Command { id: :redo, label: "Redo", keys: "mod+shift+z" },
  Command { id: :pause, label: "Pause", keys: "p" },
  Command { id: :hurry, label: "Fast forward", keys: "f" },
]

pub fn run(chosen: Action) {
  notice.dismiss_on(:give_command)
  match chosen {
    :choose(tool) => editing.choose(tool)
    :undo => editing.step_back()
    :redo => editing.step_forward()
    :pause => play.toggle_pace(:paused)
    :hurry => play.toggle_pace(:fast)
  }
}

fn label_of(wanted: Action) -> Text {
  commands.first_where(command => command.id == wanted)?.label
    else panic("each action has a command")
}

pub view Toolbar() {
  <div class="toolbar">
    <div class="tools" role="group" aria-label="Tools">
      <ToolButton tool={:raise} tip="Click or drag to add land">
        <Icon name={icons.tree_palm}/>
      </ToolButton>
      <ToolButton tool={:dig} tip="Take land away. A right click digs too">
        <Icon name={icons.shovel}/>
      </ToolButton>
      <ToolButton tool={:turn_beach} tip="Click an island to send its letters from its next side">
        <Icon name={icons.rotate_cw}/>
      </ToolButton>
      <ToolButton tool={:add_beach} tip="Click the water beside an island to post from there too">
        <Icon name={icons.anchor}/>
      </ToolButton>
    </div>
    <div class="controls">
      if play.limits.allows_land() and play.limits.land_left(play.chart) is some(left) {
        <span class="land-left">"{left.with_noun("tile", "tiles")} left"</span>
      }
      if play.limits.allows_beaches() and play.limits.beaches_left(play.chart) is some(left) {
        <span class="beaches-left">"{left.with_noun("beach", "beaches")} left"</span>
      }
      <IconButton runs={:undo} disabled={not editing.can_undo}>
        <Icon name={icons.undo_2}/>
      </IconButton>
      <IconButton runs={:redo} disabled={not editing.can_redo}>
        <Icon name={icons.redo_2}/>
      </IconButton>
      <IconButton runs={:pause} aria-pressed={play.pace == :paused}>
        <Icon name={icons.pause}/>
      </IconButton>
      <IconButton runs={:hurry} aria-pressed={play.pace == :fast}>
        <Icon name={icons.fast_forward}/>
      </IconButton>
    </div>
  </div>
}

view ToolButton(tool: Tool, tip: Str, children: view()) {
  <button aria-pressed={editing.tool == tool} data-tip={tip} on.click={run(:choose(tool))}>
    children()
    {label_of(:choose(tool))}
  </button>
}

view IconButton(runs: Action, children: view(), ...button) {
  <button
    class="ghost icon"
    aria-label={label_of(runs)}
    data-tip={label_of(runs)}
    on.click={run(runs)}
    ...
  >
    children()
  </button>
}
