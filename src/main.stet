// It Will Fit Somehow: reads the player's lines, and prints what happens in the basement.
import cli
import io
import ./game { Game }
import ./page { Page }

// Reason with a neighbor whose boat is too big for his basement door. Type help once you're there.
data Options {}

Options is cli.Cli

fn show(page: Page) {
  for line in page.lines { Console.print(line) }
  Console.print("")
}

fn play() {
  var game = Game.new(), input = io.stdin()
  show(game.opening())
  while not game.has_quit {
    line = input.read_line() else return
    show(game.respond(line.utf8_lossy()))
  }
}

fn main() -> u8 {
  _ = cli.read<Options>("somehow") catch e { return cli.report(e) }
  play() catch e { return io.report(2, "somehow: {e}") }
  0
}
