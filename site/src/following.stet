// Keeps a dialog's parcel up to date, whether or not the screen still lists it.
import calls
import ../../src/parcel_row { ParcelRow }
import ../../src/parcels

// `chosen` stands in until the server has answered. `is_sending` says that the dialog's own request
// is still waiting for its reply.
pub helper following_parcel(chosen: ParcelRow, is_sending: Bool) {
  live latest = Server.parcels.to_settle(chosen.number)
  pub live parcel = @latest?.parcel else chosen
  live decision = calls.deciding_on(@parcel.version)
  pub live seen = @decision.seen

  // This is held back while they're sending, since their request may already have been saved. Their
  // own settlement would then look like someone else's.
  pub live refusal = if is_sending { none } else { @latest?.refusal }
}
