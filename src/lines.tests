// What the tests of the simulated agency share: the line that most of them start from, and the
// ranges that they draw from.
import ./agency { Line }

pub const usual_line = Line { kilobits: 4_000, distance: 12ms }

pub type Downloads = Int where 1 <= it <= 6
pub type Distance = Int where 2 <= it <= 80       // in milliseconds
pub type CutLength = Int where 10 <= it <= 3_000  // likewise
pub type Percent = Int where 0 <= it <= 100
