// Keeps a game in the file that --notebook names.
import io
import ./game { Game }
import ./notebook

// `saved` is the game as it was last read or written, and is empty until there is one.
pub type NotebookFile { path: Path, saved: Text = "" }

pub data Refused { name: Text, why: notebook.Refusal }

pub Refused is Shown {
  fn text(self) -> LogLine { "{@name}: {@why.message}" }
}

pub fn NotebookFile.new(path: Path) -> NotebookFile { NotebookFile { path } }

// Returns none if the file is missing or empty.
pub fn NotebookFile.load(edit self) -> Game? {
  file = io.open(@path) catch io.Error { reason: :missing, .. } { return none }

  match file.stat().kind {
    :file => {}
    :folder => fail file.error(:is_folder)
    else => fail file.error(:not_file)  // A pipe or a device would keep nothing.
  }

  if file.size() == 0 { return none }

  // Some other file may be too large to read whole.
  if file.read_exact(0, notebook.heading.size) != notebook.heading.bytes {
    fail Refused { name: file.name, why: :not_a_notebook }
  }

  contents = file.read_all()
  game = notebook.decode(contents) catch why { fail Refused { name: file.name, why } }
  @saved = notebook.encode(game)
  game
}

// Writes only if the game has changed.
pub fn NotebookFile.keep(edit self, game: Game) {
  claim if succeeds { @saved == notebook.encode(game) } else { @saved == old @saved }
  claim if succeeds {
    @saved == old @saved or (io.save returned _ and io.save never failed)
  }

  contents = notebook.encode(game)
  if contents == @saved { return }
  io.save(@path, contents) catch e {
    @take_back(contents) catch again {
      Log.line("somehow: the notebook may have that last line after all: {again}")
    }

    fail e
  }

  @saved = contents
}

// A save can fail at its last sync, when the new file is already in place. Putting the old one back
// has to be durable too, or a power cut could leave an empty file and lose every ending.
fn NotebookFile.take_back(self, contents: Str) {
  written = io.read(@path) catch io.Error { reason: :missing, .. } { return }
  if written == contents.bytes { io.save(@path, @saved) }
}
