// The routes through an evening that tests share. Each is a list of phrases for `playing.play`,
// unless its name begins with `typed_`, and then it has the lines that a player would type.

// These begin with a fresh evening, and cost him a belief.
const measuring: List<Str> = ["put a tape", "Which is more"]
pub const doubting_tape: List<Str> = measuring + ["Pick two"]
pub const doubting_sums: List<Str> = ["carpet"] + doubting_tape
pub const doubting_eyes: List<Str> = ["furnace", "Pick two"]
pub const doubting_all_sense: List<Str> = ["Take it from me", "furnace"] + doubting_tape

// He doubts oak, and decides that she'll squeeze through.
pub const like_a_cat: List<Str> = ["butter", "furnace", "Pick two"]
pub const typed_like_a_cat: List<Str> = ["6", "2", "1"]

// These go on from a doubt. They talk him out of his theory, and give him the belief back.
pub const redeeming_tape: List<Str> = ["cut her planks", "wrong-sized", "four thousand"]
pub const redeeming_eyes: List<Str> = ["which floor", "lighting", "Lutherans"]
pub const redeeming_oak: List<Str> = ["duck", "she's soft", "mallet"]

// These lose a belief for good, so that Dot can be asked. Every other argument about the door needs
// oak.
pub const losing_tape_twice: List<Str> =
  doubting_tape + redeeming_tape + ["Halvorsen", "Measure twice", "centimeters"]

pub const losing_oak_twice: List<Str> =
  like_a_cat + redeeming_oak + redeeming_eyes + ["in the yard"]

pub const like_a_cat_with_dot_to_ask: List<Str> = losing_tape_twice + ["butter", "furnace"]

// These go on from there. He gives up Dot before the fit, unless she has been made dearer.
pub const asking_dot: List<Str> = ["top of the stairs", "One of you"]
pub const asking_a_dearer_dot: List<Str> = ["stairs", "Even once"] + asking_dot

// A way to get him to face the door, at no greater cost than his opinion of you.
pub const to_the_door: List<Str> = [
  "Take it from me", "Pick two", "door", "pencil", "bench", "sofa", "boat", "cleat", "butter",
  "find oak", "furnace",
]

pub const typed_to_the_door: List<Str> = [
  "3", "1", "look door", "4", "look bench", "4", "look boat", "4", "6", "6", "2",
]

pub const to_the_door_doubting_tape: List<Str> = measuring + to_the_door
pub const to_the_door_doubting_sums: List<Str> = ["carpet"] + to_the_door_doubting_tape

// These go on from the door, until that is his plan.
pub const on_to_the_saw: List<Str> = ["what gives", "peaches", "wrens"]
pub const on_to_the_wall: List<Str> = on_to_the_saw + ["which plank"]

// Goes on from the door with no compliment, and with each one that could bear on his plan.
pub fn each_compliment_at_the_door() -> List<Str> {
  each(
    [],
    ["praise dry"],
    ["praise house"],
    ["praise whole"],
    ["praise wall"],
    ["praise float"],
    ["praise stuck"],
  )
}

// These end the evening.
pub const to_the_winch: List<Str> = like_a_cat + ["get a winch"]
pub const to_the_cot: List<Str> = losing_oak_twice + asking_dot
