// Keeps a game in the file that --notebook names. Other games may have the same file open.
import file_changes { Snapshot }
import io
import ./game { Game }
import ./notebook

// `saved` is the game as it was last read or written, and `known` is what the file held then. They
// differ if the file was laid out some other way. Both are empty until there is a game.
pub type NotebookFile { path: Path, saved: Text = "", known: List<u8> = [] }

pub data Refused { name: Text, why: notebook.Refusal }

pub Refused is Shown {
  fn text(self) -> LogLine { "{@name}: {@why.message}" }
}

pub data Changed { name: Text }

pub Changed is Shown {
  fn text(self) -> LogLine {
    "{@name}: it has changed since this game last read or wrote it"
  }
}

pub fn NotebookFile.new(path: Path) -> NotebookFile { NotebookFile { path } }

// Returns the game that the file holds. If there's none, it begins a notebook.
pub fn NotebookFile.open(edit self) -> Game? {
  if @load() is some(game) { return game }

  // Another game may have begun it just now.
  @keep(Game()) catch Changed(_) { return @load() }
  none
}

// Returns none if the file is missing or empty.
fn NotebookFile.load(edit self) -> Game? {
  file = io.open(@path) catch io.Error { reason: :missing, .. } { return none }

  match file.stat().kind {
    :file => {}
    :folder => fail file.error(:is_folder)
    else => fail file.error(:not_file)  // A pipe or a device would keep nothing.
  }

  if file.size() == 0 { return none }

  // Some other file may be too large to read whole.
  if file.read_exact(0, notebook.heading.size) != notebook.heading.bytes {
    fail Refused { name: file.name, why: :not_a_notebook }
  }

  contents = file.read_all()
  game = notebook.decode(contents) catch why { fail Refused { name: file.name, why } }
  @saved = notebook.encode(game)
  @known = contents
  game
}

// Writes only if the game has changed, and the file hasn't.
pub fn NotebookFile.keep(edit self, game: Game) {
  claim if succeeds { @saved == notebook.encode(game) } else { @saved == old @saved }
  claim if succeeds {
    @saved == old @saved
      or (Snapshot.replace_if_unchanged returned _ and Snapshot.replace_if_unchanged never failed)
  }

  // It replaces only what it has just found in the file: nothing, what it last read or wrote, or
  // what it has just failed to save.
  claim never uses files except [files.read, wait_for_turn, Snapshot.replace_if_unchanged]
  claim before Snapshot.replace_if_unchanged(found, _, _, _) {
    if found.bytes is some(bytes) {
      bytes.is_empty() or bytes == old @known or bytes == notebook.encode(game).bytes
    }
  }

  contents = notebook.encode(game)
  if contents == @saved { return }
  _turn = wait_for_turn(@path) catch e {
    // A file that can't be written may be one that has taken the notebook's place.
    if e.reason is :denied { _ = @look_again() }
    fail e
  }

  found = @look_again()
  found.replace_if_unchanged(@path, contents) catch e {
    if e.reason is :changed { fail @changed() }
    @take_back(contents) catch again {
      Log.line("somehow: the notebook may have that last line after all: {again}")
    }

    fail e
  }

  @saved = contents
  @known = copy contents.bytes
}

// Returns the file as it is now, if this game may save over it.
fn NotebookFile.look_again(self) -> Snapshot {
  claim if succeeds and result.bytes is some(bytes) { bytes.is_empty() or bytes == @known }

  found = file_changes.snapshot(
    @path,
    max_bytes: @known.size,
  ) catch io.Error { reason: :too_large, .. } {
    fail @changed()
  }

  if found.bytes is some(bytes) and not bytes.is_empty() and bytes != @known { fail @changed() }
  found
}

fn NotebookFile.changed(self) -> Changed { Changed { name: @path.display() } }

// Locks the file until the result is dropped. A save has a lock of its own, but `take_back` needs
// one that outlasts it. Otherwise another game could save the very bytes that this one failed to,
// and have them taken back.
fn wait_for_turn(path: Path) -> io.File {
  loop {
    file = io.open_to_write(path, durable: false)
    file.lock() catch io.Error { reason: :unsupported, .. } { return file }

    // The game that had the last turn may have put a new file at that name.
    if io.stat(path) is some(named) and named.is_same_file(file.stat()) { return file }
  }
}

// A save can fail at its last sync, when the new file is already in place. Putting the old one back
// has to be durable too, or a power cut could leave an empty file and lose every ending.
fn NotebookFile.take_back(self, contents: Str) {
  written = file_changes.snapshot(@path)
  if written.bytes == contents.bytes { written.replace_if_unchanged(@path, @known) }
}
