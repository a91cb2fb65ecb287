// Who owns each parcel, and how a transfer changes that.
import json { Json }

// `number` tells apart two sales of one parcel between the same people.
pub data Transfer is Json { number: Int, parcel: Text, seller: Text, buyer: Text }

pub type Outcome = applied | refused

// The titles after some transfers, and what came of each of those, by its number.
pub data Titles { owners: Map<Text, Text>, outcomes: Map<Int, Outcome> = Map() }

// Decides a transfer for good. A refused sale isn't kept for later, since it would then take effect
// if the seller ever bought the parcel back.
pub fn Titles.apply(edit self, transfer: Transfer) {
  spec is_new = not (old @outcomes).has(transfer.number)
  spec is_valid = is_new and (old @owners).get(transfer.parcel) == transfer.seller

  // A parcel changes hands exactly when its owner sells it, by a transfer that wasn't seen before.
  claim every parcel: Text {
    if is_valid and parcel == transfer.parcel {
      @owners.get(parcel) == transfer.buyer
    } else {
      @owners.get(parcel) == (old @owners).get(parcel)
    }
  }

  // The transfer is now decided, and no earlier decision changes.
  claim if is_new {
    @outcomes.get(transfer.number) == if is_valid { :applied } else { :refused }
  }

  claim every number, outcome in old @outcomes { @outcomes.get(number) == outcome }

  if @outcomes.has(transfer.number) { return }
  if @owners.get(transfer.parcel) == transfer.seller {
    @owners[transfer.parcel] = transfer.buyer
    @outcomes[transfer.number] = :applied
  } else {
    @outcomes[transfer.number] = :refused
  }
}

// Returns the titles after these transfers, in order.
pub fn replay(opening: Map<Text, Text>, transfers: [Transfer]) -> Titles {
  // No parcel vanishes, and nobody gets one except by one of these transfers.
  claim every parcel: Text { result.owners.has(parcel) == opening.has(parcel) }
  claim every parcel, owner in result.owners {
    opening.get(parcel) == owner
      or any transfer in transfers { transfer.parcel == parcel and transfer.buyer == owner }
  }

  var titles = Titles { owners: opening }
  for transfer in transfers { titles.apply(transfer) }
  titles
}
