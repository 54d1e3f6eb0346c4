// The form of a notebook's file: a heading line, and then the game as JSON. It uses no ports.
import json { Json }
import ./endings { Ending }
import ./evening { Evening }
import ./game { Game }
import ./record { Record }

pub const heading = "It Will Fit Somehow: a notebook\n"

data Contents { evening: Record, marks: Map<Text, Record>, found: List<Ending> }

Contents is Json { is_saved = true }

pub table Refusal | message: LogLine {
  not_a_notebook  | "it isn't a notebook"
  unreachable     | "no play could have reached what it holds"
}

pub fn encode(game: Game) -> Text {
  marks = Map.of_pairs(game.marks.by_name.map((name, marked) => (name, Record.of(marked))))
  contents = Contents { evening: Record.of(game.evening), marks, found: game.found.keys() }
  "{heading}{json.encode(contents)}\n"
}

pub fn decode(bytes: [u8]) -> Game {
  body = bytes.strip_prefix(heading) else fail Refusal.not_a_notebook
  contents = json.decode_saved<Contents>(body) catch _ { fail Refusal.not_a_notebook }
  var marks = Map<Text, Evening>()
  for name, marked in contents.marks { marks[name] = replay(marked) }
  evening = replay(contents.evening)
  Game.resume(evening, marks, Set.of(contents.found)) else fail Refusal.unreachable
}

fn replay(record: Record) -> Evening { record.replay() else fail Refusal.unreachable }
