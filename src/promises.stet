// The terms of Game.respond's claims. Each compares the game after a line with the game `before`
// it, and `typed` is that line as it was read. They spell the rules out, apart from the code that
// they check.
part of game

// For as long as it's the same evening, he forgets no contradiction, and gets a belief back only by
// a new reason.
spec fn Game.keeps_lyles_rules(self, before: Game, typed: Command?) -> Bool {
  typed is some(:back(_) | :restart)
    or (forgets_nothing(before.evening.mind, @evening.mind)
      and gains_only_new_reasons(before.evening.mind, @evening.mind))
}

// Only a number or a compliment changes his mind, so the player can ask and look as much as they
// like.
spec fn Game.changes_mind_only_by_talk(self, before: Game, typed: Command?) -> Bool {
  typed is some(:say(_) | :praise(_) | :back(_) | :restart)
    or identical(@evening.mind, before.evening.mind)
}

// Asking, looking and praising never end the game, or cost the player something to say.
spec fn Game.charges_nothing_for_asking(self, before: Game, typed: Command?) -> Bool {
  typed is some(:say(_) | :goodnight | :back(_) | :restart | :quit)
    or (@has_quit == before.has_quit
      and @evening.ending == before.evening.ending
      and @evening.allows_all_of(before.evening))
}

// A compliment is taken just when he would take it, and one that isn't changes nothing.
spec fn Game.pays_compliment_if_taken(self, before: Game, typed: Command?) -> Bool {
  if typed is some(:praise(name)) {
    if Belief.from_name(name) is some(belief) and before.evening.takes_compliment(belief) {
      @evening.is_praised_from(before.evening, belief)
        and identical(self, Game { ..before, evening: @evening })
    } else {
      identical(self, before)
    }
  }
}

// No other line spends the compliment, or gives it back in the same evening.
spec fn Game.leaves_compliment_otherwise(self, before: Game, typed: Command?) -> Bool {
  typed is some(:praise(_) | :back(_) | :restart)
    or @evening.compliment == before.evening.compliment
}

// No ending is ever lost, and one is found only by coming to it.
spec fn Game.adds_just_this_ending(self, before: Game) -> Bool {
  every ending: Ending {
    @found.has(ending) == (before.found.has(ending) or @evening.ending == ending)
  }
}

spec fn Game.loses_no_mark(self, before: Game) -> Bool {
  every name, _ in before.marks.by_name { @marks.by_name.has(name) }
}

// A mark is the evening as it stands.
spec fn Game.sets_the_named_mark(self, before: Game, typed: Command?) -> Bool {
  if typed is some(:mark(name)) and marks.is_name(name) and name != marks.door {
    @is_evening_over() or identical(@marks.by_name.get(name), some(before.evening))
  }
}

// The mark door is the evening as it stands once he has faced the door.
spec fn Game.sets_the_door_mark(self, before: Game, typed: Command?) -> Bool {
  if @evening.faces_door() and not before.evening.faces_door() and not @is_evening_over() {
    typed is some(:back(_) | :restart) or identical(@marks.by_name.get(marks.door), some(@evening))
  }
}

// A mark moves only when it's set again.
spec fn Game.moves_no_other_mark(self, before: Game, typed: Command?) -> Bool {
  every name, marked in @marks.by_name {
    identical(before.marks.by_name.get(name), some(marked))
      or if name == marks.door {
        typed is some(:say(_)) and marked.faces_door() and not before.evening.faces_door()
      } else {
        typed is some(:mark(named)) and named == name
      }
  }
}

// Going back gives exactly the evening that was marked, or else changes nothing.
spec fn Game.goes_back_exactly(self, before: Game, typed: Command?) -> Bool {
  if typed is some(:back(name)) {
    identical(self, Game { ..before, evening: before.marks.by_name.get(name) else before.evening })
  }
}
