// What's on each set.
import ../rules/sets
import ./program { Program }
import ./studio

pub fn programs() -> List<Program> { List.filled(sets.count, studio.news()) }
