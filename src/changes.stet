// What a command can do to a catalog.
import ./facts { Fact }
import ./gifts { Donor, Gift }

pub type Change =
  | add(List<Fact>)     // The school gives these.
  | remove(List<Fact>)  // Nobody gives these any more.
  | give(List<Gift>)
  | take_back(List<Gift>)
  | withdraw(Donor)
  | replace(Donor, List<Fact>)  // These become all that the donor gives.

// How many facts a change brought into the catalog, and how many it took out.
pub data Counts { gained: Int = 0, lost: Int = 0 }
