// It Will Fit Somehow: reads the player's lines, and prints what happens in the basement.
import cli
import io
import ./game { Game }
import ./greeting
import ./notebook_file { NotebookFile }
import ./page { Page }

// Reason with a neighbor whose boat is too big for his basement door. Type help once you're there.
data Options {
  notebook: cli.File?,  // keep the evening, the marks and the found endings in this file
}

Options is cli.Cli { notebook as "--notebook FILE" }

claim never uses Console.print except [show, cli.read, cli.report]

// Saves first, so that the player is never shown what the notebook doesn't have.
fn show(page: Page, game: Game, edit file: NotebookFile?) {
  claim before Console.print(_) { old file is none or NotebookFile.keep returned _ }

  if edit file is some(kept) { kept.keep(game) }
  for line in page.lines { Console.print(line) }
  Console.print("")
}

fn first_page(game: Game, is_resumed: Bool) -> Page {
  if is_resumed { greeting.welcome_back(game.evening) } else { greeting.opening(game.evening) }
}

fn play(path: Path?) {
  var file = path.map(each => NotebookFile(each))
  resumed = if edit file is some(kept) { kept.open() } else { none }
  var game = resumed else Game(), input = io.stdin()
  show(first_page(game, resumed is not none), game, edit file)
  while not game.has_quit {
    line = input.read_line() else return
    page = game.respond(line.utf8_lossy())
    show(page, game, edit file)
  }
}

fn main() -> u8 {
  options = cli.read<Options>("somehow") catch e { return cli.report(e) }
  play(options.notebook?.path()) catch e { return io.report(2, "somehow: {e}") }
  0
}
