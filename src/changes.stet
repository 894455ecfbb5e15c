// What a command can do to a catalog.
import ./facts { Fact }
import ./gifts { Donor, Gift, school }

pub type Change =
  | add(List<Fact>)     // The school gives these.
  | remove(List<Fact>)  // Nobody gives these any more.
  | give(List<Gift>)
  | take_back(List<Gift>)
  | withdraw(Donor)
  | replace(Donor, List<Fact>)  // These become all that the donor gives.

// Whether a gift is in the catalog after this change.
pub spec fn Change.leaves(self, gift: Gift, was_given: Bool) -> Bool {
  match self {
    :add(batch) => was_given or (gift.donor == school and batch.has(gift.fact))
    :remove(batch) => was_given and not batch.has(gift.fact)
    :give(batch) => was_given or batch.has(gift)
    :take_back(batch) => was_given and not batch.has(gift)
    :withdraw(donor) => was_given and gift.donor != donor
    :replace(donor, edition) => if gift.donor == donor { edition.has(gift.fact) } else { was_given }
  }
}

// Taking back or replacing one donor's gifts never changes another's.
pub proof fn spares_other_donors(donor: Donor, batch: List<Fact>, other: Gift, was_given: Bool) {
  require other.donor != donor
  claim Change.take_back(gifts.given_by(donor, batch)).leaves(other, was_given) == was_given
  claim Change.withdraw(donor).leaves(other, was_given) == was_given
  claim Change.replace(donor, batch).leaves(other, was_given) == was_given
}

// How many facts a change brought into the catalog, and how many it took out.
pub data Counts { gained: Int = 0, lost: Int = 0 }
