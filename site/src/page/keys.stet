// The keyboard's shortcuts.
import widgets/shortcuts { Command }
import ../shop/jobs { Chore }
import ../shop/tools { Tool }
import ./controls
import ./toolbar { Face, face_of_chore, face_of_tool }

pub type Shortcut = pick(Tool) | begin(Chore) | undo | redo

pub fn commands() -> List<Command<Shortcut>> {
  Tool.all.map(tool => command(:pick(tool), face_of_tool(tool)))
    + Chore.all.map(chore => command(:begin(chore), face_of_chore(chore)))
    + [
      Command { id: Shortcut.undo, label: "Undo", keys: "mod+z" },
      Command { id: Shortcut.redo, label: "Redo", keys: "mod+shift+z" },
    ]
}

fn command(id: Shortcut, face: Face) -> Command<Shortcut> {
  Command { id, label: face.label, keys: face.keys }
}

pub fn run(shortcut: Shortcut) {
  match shortcut {
    :pick(tool) => controls.pick(tool)
    :begin(chore) => controls.order(:begin(chore))
    :undo => controls.order(:undo)
    :redo => controls.order(:redo)
  }
}
