// Keeps a game in the file that --notebook names. Other games may have the same file open.
import file_changes { Snapshot }
import io
import ./game { Game }
import ./notebook

// `encoded_game` says whether there is anything to save, and `file_bytes` whether it's safe to.
// Both are empty until there is a game.
pub type NotebookFile {
  path: Path,
  // The game that was last read or written, as `notebook.encode` gives it.
  encoded_game: Text = "",
  // What the file held then. That's different only if it was laid out some other way.
  file_bytes: List<u8> = [],
}

pub data Refused { name: Text, why: notebook.Refusal }

pub Refused is Shown {
  fn text(self) -> LogLine { "{@name}: {@why.message}" }
}

pub data Changed { name: Text }

pub Changed is Shown {
  fn text(self) -> LogLine {
    "{@name}: it has changed since this game last read or wrote it"
  }
}

pub fn NotebookFile.new(path: Path) -> NotebookFile { NotebookFile { path } }

// Returns the game that the file holds. If there's none, it begins a notebook.
pub fn NotebookFile.open(edit self) -> Game? {
  if @load() is some(game) { return game }

  // Another game may have begun it just now.
  @keep(Game()) catch Changed(_) { return @load() }
  none
}

// Returns none if the file is missing or empty.
fn NotebookFile.load(edit self) -> Game? {
  file = io.open(@path) catch io.Error { reason: :missing, .. } { return none }

  match file.stat().kind {
    :file => {}
    :folder => fail file.error(:is_folder)
    else => fail file.error(:not_file)  // A pipe or a device would keep nothing.
  }

  if file.size() == 0 { return none }

  // Some other file may be too large to read whole.
  if file.read_exact(0, notebook.heading.size) != notebook.heading.bytes {
    fail Refused { name: file.name, why: :not_a_notebook }
  }

  contents = file.read_all()
  game = notebook.decode(contents) catch why { fail Refused { name: file.name, why } }
  @encoded_game = notebook.encode(game)
  @file_bytes = contents
  game
}

// Writes only if the game has changed, and the file hasn't.
pub fn NotebookFile.keep(edit self, game: Game) {
  claim if succeeds {
    @encoded_game == notebook.encode(game)
  } else {
    @encoded_game == old @encoded_game
  }

  claim if succeeds {
    @encoded_game == old @encoded_game
      or (Snapshot.replace_if_unchanged returned _ and Snapshot.replace_if_unchanged never failed)
  }

  // It replaces only what it has just found in the file: nothing, what it last read or wrote, or
  // what it has just failed to save.
  claim never uses files except [files.read, wait_for_turn, Snapshot.replace_if_unchanged]
  claim before Snapshot.replace_if_unchanged(found, _, _, _) {
    if found.bytes is some(bytes) {
      bytes.is_empty() or bytes == old @file_bytes or bytes == notebook.encode(game).bytes
    }
  }

  contents = notebook.encode(game)
  if contents == @encoded_game { return }

  // No other game can save from here until this returns.
  _turn = @take_turn()
  found = @read_if_unchanged() else fail @changed()
  @write_or_take_back(found, contents)
  @encoded_game = contents
  @file_bytes = copy contents.bytes
}

fn NotebookFile.changed(self) -> Changed { Changed { name: @path.display() } }

// Taking a turn opens the file to write. If that's denied, the file may be some other one that has
// taken the notebook's place, and then the change is what the player needs to hear of.
fn NotebookFile.take_turn(self) -> io.File {
  wait_for_turn(@path) catch e {
    if e.reason is :denied and @read_if_unchanged() is none { fail @changed() }
    fail e
  }
}

// Locks the file until the result is dropped. A save has a lock of its own, but `take_back` needs
// one that outlasts it. Otherwise another game could save the very bytes that this one failed to,
// and have them taken back.
fn wait_for_turn(path: Path) -> io.File {
  loop {
    file = io.open_to_write(path, durable: false)
    file.lock() catch io.Error { reason: :unsupported, .. } { return file }

    // The game that had the last turn may have put a new file at that name.
    if io.stat(path) is some(named) and named.is_same_file(file.stat()) { return file }
  }
}

// Returns the file as it is now, if this game may save over it: if it's as the game left it,
// missing or empty.
fn NotebookFile.read_if_unchanged(self) -> Snapshot? {
  claim if succeeds and result is some(found) and found.bytes is some(bytes) {
    bytes.is_empty() or bytes == @file_bytes
  }

  // Whatever has taken the notebook's place may be too large to read whole, and there's no need to.
  // A file that's longer than `file_bytes` can't equal them, so "too large" means that it changed.
  found = file_changes.snapshot(@path, max_bytes: @file_bytes.size) catch e {
    if e.reason is :too_large { return none }
    fail e
  }

  if found.bytes is some(bytes) and not bytes.is_empty() and bytes != @file_bytes { return none }
  found
}

// Puts `contents` in place of the file that was `found`.
fn NotebookFile.write_or_take_back(self, found: Snapshot, contents: Str) {
  found.replace_if_unchanged(@path, contents) catch e {
    if e.reason is :changed { fail @changed() }
    @take_back(contents) catch again {
      Log.line("somehow: the notebook may have that last line after all: {again}")
    }

    fail e
  }
}

// A save can fail at its last sync, when the new file is already in place. Putting the old one back
// has to be durable too, or a power cut could leave an empty file and lose every ending.
fn NotebookFile.take_back(self, contents: Str) {
  written = file_changes.snapshot(@path)
  if written.bytes == contents.bytes { written.replace_if_unchanged(@path, @file_bytes) }
}
