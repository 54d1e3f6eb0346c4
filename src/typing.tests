// Helpers for tests that type lines into a game. playing.tests has those that choose by phrase.
import ./game { Game }

pub fn game_after(lines: [Str]) -> Game {
  var game = Game()
  for line in lines { _ = game.respond(line) }
  game
}

// Types each line, and returns the answer to the last.
pub fn answer(lines: [Str]) -> Text {
  var game = game_after(lines[..lines.size - 1])
  squeezed(game.respond(lines[lines.size - 1]).lines)
}

// Undoes the wrapping and the padding.
pub fn squeezed(lines: [Text]) -> Text { lines.join(" ").words().list().join(" ") }
