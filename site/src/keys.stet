// The keyboard's shortcuts.
import widgets/shortcuts { Command }
import ./dragging
import ./experiment
import ./workbench

type Action = play | shake | skip | undo | redo | let_go

var listener = shortcuts.Listener()

live commands = [
  Command { id: Action.play, label: "Run or pause", keys: "r" },
  Command { id: Action.shake, label: "Shake once", keys: "s" },
  Command { id: Action.skip, label: "Skip to the trials", keys: "t" },
  Command { id: Action.undo, label: "Undo an edit", keys: "mod+z" },
  Command { id: Action.redo, label: "Redo an edit", keys: "mod+shift+z" },
  Command { id: Action.let_go, label: "Cancel a drag", keys: "escape" },
]

// A held key goes on shaking, undoing or redoing, but never pauses a run or begins another.
pub fn press(event: KeyEvent) {
  match @listener.press(event, @commands) else return {
    :play => if not event.repeat { experiment.play_or_pause() }
    :shake => if not event.repeat or experiment.phase == :paused { experiment.shake_once() }
    :skip => if not event.repeat { experiment.skip_ahead() }
    :undo => workbench.undo()
    :redo => workbench.redo()
    :let_go => dragging.cancel()
  }
}

pub view KeySheet() {
  <shortcuts.Sheet commands={@commands}/>
}
