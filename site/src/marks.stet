// The small signs that say how a jeweler or a parcel is doing.
import ../../share/rupees { rupees }
import ../../src/jeweler_row { JewelerRow, Mark }
import ../../src/parcel_row { ParcelRow, Stage }
import ./wording

pub table mark_label(mark: Mark) -> Str {
  :overdue     => "Overdue"
  :over_limit  => "Over limit"
  :ready       => "Ready for more"
  :holding     => "Holding"
  :nothing_out => "Nothing out"
  :prospect    => "Prospect"
}

pub view MarkBadge(mark: Mark) {
  <span
    class="badge"
    class.danger={mark is :overdue}
    class.warning={mark is :over_limit}
    class.success={mark is :ready}
    class.primary={mark is :holding}
  >
    {mark_label(mark)}
  </span>
}

// A diamond for each rung of the ladder, filled up to the jeweler's own, and then its name.
pub view RungMark(jeweler: JewelerRow) {
  <span class="rung-mark">
    <span class="pips" role="img" aria-label="Rung {jeweler.rung} of {jeweler.top_rung}">
      for rung in 1..=jeweler.top_rung { <i class.reached={rung <= jeweler.rung}></i> }
    </span>
    {jeweler.rung_name}
  </span>
}

pub view WhyNoRoom(jeweler: JewelerRow) {
  match jeweler.mark {
    :overdue => <p class="alert danger">
      "Nothing more can be lent until what's overdue is settled."
    </p>
    :over_limit => <p class="alert warning">
      "They hold {rupees(jeweler.held - jeweler.limit)} more than their limit now allows, so nothing more can be lent."
    </p>
    else => <p class="alert">"They hold all that their limit allows."</p>
  }
}

pub table stage_label(stage: Stage) -> Str {
  :overdue      => "Overdue"
  :out          => "Out, not overdue"
  :bought       => "Bought on time"
  :all_returned => "Returned on time"
  :late         => "Settled late"
  :voided       => "Voided"
}

pub view StageBadge(parcel: ParcelRow) {
  match parcel.stage {
    :overdue => <span class="badge danger">{wording.due(parcel.days_late)}</span>
    :out => <span class="badge primary">{wording.due(parcel.days_late)}</span>
    :late => <span class="badge warning">"{wording.days(parcel.days_late)} late"</span>
    else => <span class="badge" class.success={parcel.stage is :bought}>
      {stage_label(parcel.stage)}
    </span>
  }
}
