// The table and the script that come with the program, for any test that needs a real one.
import ./layout { Layout }

pub const classic: Str = embed "../tables/classic.txt"
pub const beginner: Str = embed "../scripts/beginner.txt"

pub fn classic_layout() -> Layout { layout.parse(classic) }
