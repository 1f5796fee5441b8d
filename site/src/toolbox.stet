// The painting tools' buttons and shortcuts.
import icons { Icon }
import widgets/shortcuts { Command, Listener }
import ./easel { Tool }

type Order = choose(Tool) | resize(by: Int) | undo | redo

const commands: List<Command<Order>> = [
  Command { id: Order.choose(:brush), label: "Brush", keys: "b" },
  Command { id: Order.choose(:lasso), label: "Outline", keys: "o" },
  Command { id: Order.choose(:eraser), label: "Eraser", keys: "e" },
  Command { id: Order.resize(-1), label: "Smaller", keys: "[" },
  Command { id: Order.resize(1), label: "Larger", keys: "]" },
  Command { id: Order.undo, label: "Undo", keys: "mod+z" },
  Command { id: Order.redo, label: "Redo", keys: "mod+shift+z" },
]

var listener = Listener()

pub fn hear(event: KeyEvent) {
  if not easel.is_open { return }
  order = @listener.press(event, commands) else return
  match order {
    :choose(tool) => easel.choose(tool)
    :resize(step) => easel.resize(easel.radius + step)
    :undo => easel.undo()
    :redo => easel.redo()
  }
}

pub view Toolbox() {
  <fieldset class="toolbox" aria-label="Tools" disabled={not easel.is_open}>
    <div class="buttons">
      for tool in Tool.all {
        <button class="tool" aria-pressed={easel.tool == tool} on.click={easel.choose(tool)}>
          match tool {
            :brush => <Icon name={icons.paintbrush}/>
            :lasso => <Icon name={icons.lasso}/>
            :eraser => <Icon name={icons.eraser}/>
          }
          {tool.label}
        </button>
      }
    </div>
    <small>{easel.tool.hint}</small>
    <label>
      "Size"
      <input
        type="range"
        min={easel.smallest_radius}
        max={easel.largest_radius}
        disabled={easel.tool == :lasso}
        value={easel.radius}
        on.input={easel.resize(value)}
      />
    </label>
    <div class="buttons">
      <button disabled={not easel.can_undo} on.click={easel.undo()}>
        <Icon name={icons.undo_2}/>"Undo"
      </button>
      <button disabled={not easel.can_redo} on.click={easel.redo()}>
        <Icon name={icons.redo_2}/>"Redo"
      </button>
      <button disabled={easel.painting.is_blank()} on.click={easel.clear()}>
        <Icon name={icons.trash_2}/>"Clear"
      </button>
    </div>
  </fieldset>
}
