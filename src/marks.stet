// The evenings that the player can go back to, and the rules for setting them.
import ./evening { Evening }
import ./record { Record }

// The one mark that the game sets, and that the player can't.
pub const door = "door"

pub type Marks { pub readonly by_name: Map<Text, Evening> = Map() }
  claim every _, marked in @by_name { marked.ending is none }

pub fn Marks.new() -> Marks { Marks {} }

pub fn is_name(name: Str) -> Bool {
  1 <= name.size <= 20 and name.bytes.all(byte => byte is 'a'..='z' | '0'..='9')
}

// Returns whether the player may use that name, and so whether the mark was set.
pub fn Marks.set_by_player(edit self, name: Str, evening: Evening) -> Bool {
  proved require evening.ending is none

  if not is_name(name) or name == door { return false }
  @by_name[name] = evening
  true
}

// Call this after each remark. Returns whether it made him face the door, and so set that mark.
pub fn Marks.set_door_if_due(edit self, had_faced_door: Bool, evening: Evening) -> Bool {
  if not is_door_due(had_faced_door, evening) { return false }
  @by_name[door] = evening
  true
}

fn is_door_due(had_faced_door: Bool, evening: Evening) -> Bool {
  not had_faced_door and evening.faces_door() and evening.ending is none
}

// Puts the marks back together. Returns none if no play could have left them beside this evening.
pub fn Marks.resume(take by_name: Map<Text, Evening>, evening: Evening) -> Marks? {
  if by_name.any((name, marked) => not is_name(name) or marked.ending is not none) { return none }
  if by_name.get(door) is some(marked) {
    if not has_just_faced_door(marked) { return none }
  } else if evening.faces_door() or by_name.any((_, marked) => marked.faces_door()) {
    // Facing the door would have set that mark.
    return none
  }

  Marks { by_name }
}

// Whether the mark door was due after the last remark, and no compliment has come since.
fn has_just_faced_door(evening: Evening) -> Bool {
  var earlier = Record.of(evening)
  _ = earlier.said.pop()
  earlier.replay() is some(before) and is_door_due(before.faces_door(), evening)
}
