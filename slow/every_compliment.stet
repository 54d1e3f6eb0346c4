// The search in test/every_evening.stet, with a compliment for any belief at any time. It takes
// some minutes, so run it by hand after a change to the script or to a worth.
import /src/beliefs { Belief }
import /test/every_evening

fn main() -> u8 { every_evening.check(Belief.all) }
