// Keeps what was typed at the prompt from one run to the next.
import file_details
import io
import settings
import extra/prompt
import ./errors { complain }

// The file only grows, and this many of its newest entries can be recalled.
const recalled_entries = 10_000

pub type History { has_given_up: Bool = false }

pub fn History.new() -> History { History {} }

// Returns the entries of earlier runs, oldest first.
pub fn History.recall(edit self) -> List<Text> {
  load() catch e {
    @give_up("{e}")
    []
  }
}

pub fn History.remember(edit self, entry: Str) {
  if @has_given_up { return }
  save(entry) catch e { @give_up("{e}") }
}

// The prompt works without its history file, so trouble with that is reported just once.
fn History.give_up(edit self, reason: Str) {
  complain("history won't be kept: {reason}")
  @has_given_up = true
}

// Returns none if the user has no home folder.
fn folder() -> Path? {
  settings.path("XDG_STATE_HOME/mmio") else settings.path("HOME/.local/state/mmio")
}

fn load() -> List<Text> {
  state = folder() else return []
  contents = io.read("{state}/history") catch io.Error { reason: :missing, .. } { [] }
  prompt.parse_history(contents, recalled_entries)
}

fn save(entry: Str) {
  state = folder() else return
  io.make_private_folders(state)
  path: Path = "{state}/history"
  line_break = if ends_mid_line(path) { "\n" } else { "" }
  file_details.append(path, concat([line_break, prompt.encode_history_entry(entry)]), 0o600)
}

// A full disk or an editor can leave the last line unfinished. `io.append_lines` checks that too,
// but it wouldn't make the file private.
fn ends_mid_line(path: Path) -> Bool {
  file = io.open(path) catch io.Error { reason: :missing, .. } { return false }
  size = file.size()
  size > 0 and file.read_exact(size - 1, 1) is some([last]) and last != '\n'
}
