// Choosing which of a parcel's parts a correction is about.
import ../../src/parcel_row { PartRow }
import ../../src/parcels { ParcelRecord }
import ./wording

// A part starts out picked if there's nothing else that could be meant.
pub fn only_part(record: ParcelRecord) -> Int? {
  if record.parcel.version.is_out and record.parts is [only] { only.number } else { none }
}

// This draws nothing for a parcel with no part to show.
pub view PartPicker(parts: [PartRow], picked: Int?, offers_settlement: Bool, on.pick: Int?) {
  if parts.is_empty() and picked is none { return }

  <label>
    "Which one"
    <select value={picked} required={not offers_settlement} on.change={on.pick(value)}>
      <option value="">
        {if offers_settlement { "The settlement" } else { "Choose a part" }}
      </option>
      for part in parts {
        <option value={part.number}>
          "{wording.part_title(part)}: {wording.amounts(part.amounts)}"
        </option>
      }
      // If someone else strikes it out meanwhile, another part mustn't seem to be picked.
      if picked is some(number) and not parts.any(part => part.number == number) {
        <option value={number}>"Part {number}, which has been struck out"</option>
      }
    </select>
    if parts.first_where(part => part.number == picked) is some(shown) {
      <small>{shown.stones}</small>
    }
  </label>
}
