// One thing that the player can say. The remarks themselves are in script/.
import ./basement { Thing }
import ./beliefs { Belief }
import ./mind { Clash }
import ./support { Reason }

pub type Amount = Int where it > 0

// What a remark does to his mind.
pub type Move =
  | consequence(Reason)
  | contradiction(Clash)
  | strengthen(Belief, Amount)
  | ease(Belief, Amount)
  | new_reason(Reason, Amount)  // It brings back a dropped belief, dearer by this much.
  | agree                       // It ends the evening.

// What has to be so before a remark is offered, apart from what its move takes for granted.
pub type Need =
  | believes(Belief)
  | has_dropped(Belief)          // He believed it once, and doesn't now.
  | has_seen(Thing)              // The player has looked at it.
  | has_spent_any(List<Reason>)  // He accepted one of these, and it no longer stands.
  | has_dodged                   // He has given something up.

pub data Remark { move: Move, needs: List<Need> = [], line: Text, reply: Text }

pub fn Move.label(self) -> Text {
  match self {
    :consequence(reason) => "follow {reason.premises[0].name}"
    :contradiction(_) => "confront"
    :agree => "end the evening"
    :strengthen(belief, _) => "strengthen {belief.name}"
    :ease(belief, _) => "ease {belief.name}"
    :new_reason(reason, _) => "restore {reason.belief.name}"
  }
}

// Which belief the move makes dearer or cheaper, and by how much.
pub fn Move.shift(self) -> (Belief, Int)? {
  match self {
    :strengthen(belief, amount) => (belief, amount)
    :ease(belief, amount) => (belief, -amount)
    :new_reason(reason, amount) => (reason.belief, amount)
    :consequence(_) | :contradiction(_) | :agree => none
  }
}

// What the move is meant to do to a belief's worth.
pub spec fn Move.change_in(self, belief: Belief) -> Int {
  match self {
    :strengthen(dearer, amount) if dearer == belief => amount
    :new_reason(reason, amount) if reason.belief == belief => amount
    :ease(cheaper, amount) if cheaper == belief => -amount
    else => 0
  }
}

pub spec fn Move.gives(self, reason: Reason) -> Bool {
  match self {
    :consequence(given) | :new_reason(given, _) => given == reason
    else => false
  }
}
