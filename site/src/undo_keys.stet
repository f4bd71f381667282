// The job's Undo takes the place of the browser's. That one replays old keys into a box, which may
// since have come to hold another row's figure, or another setup's.
import widgets/shortcuts
import ./job

// A held key takes back just one step, as a held button does, since there's no Redo.
pub fn hear(key: KeyEvent) {
  if shortcuts.keys_of(key) != "mod+z" { return }
  key.prevent_default()
  if not key.repeat { job.undo_step() }
}

pub fn is_browsers_own(input: TextEvent) -> Bool {
  input.input_type is "historyUndo" | "historyRedo"
}
