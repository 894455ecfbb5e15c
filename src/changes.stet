// What a command can do to a catalog.
import ./facts { Fact }

pub type Change = add(List<Fact>) | remove(List<Fact>)

// How many facts a change brought into the catalog, and how many it took out.
pub data Counts { gained: Int = 0, lost: Int = 0 }
