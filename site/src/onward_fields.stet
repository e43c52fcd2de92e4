// The fields of Settle's dialog that say where the returned stones go next.
import text_search
import time { Date }
import widgets/combobox { Option, SearchableSelect }
import ../../src/jewelers
import ../../src/parcel_row { ParcelRow }
import ./forms { DueField, Field }

// The list draws every option, so the rest are found by typing.
const most_offered = 100

pub view OnwardFields(parcel: ParcelRow, today: Date) {
  var typed = ""
  live book = Server.jewelers.list()
  live others = @book.map(rows => {
    rows
      .filter(row => row.id != parcel.jeweler_id)
      .map(row => Option { value: row.id, label: "{row.details.name}, {row.details.city}" })
  })

  <div class="next-jeweler">
    <label>
      "Next jeweler"
      <SearchableSelect
        name="jeweler_id"
        options={@others.map(options => best_matches(options, @typed))}
        not_an_option="Choose from the list. It has every jeweler but {parcel.jeweler}, who is returning them."
        placeholder="Search by name or city"
        required
        on.search={@typed = value}
      />
    </label>
  </div>
  <Field label="Stones" name="stones" value={parcel.stones} required autocomplete="off"/>
  <DueField today={today}/>
}

// Those that begin with what's typed come first, so that longer names can't crowd one out.
fn best_matches(options: [Option], typed: Str) -> List<Option> {
  (words, start) = (typed.words().list(), text_search.fold(typed.trim()))
  var found = options.filter(option => words.all(word => text_search.contains(option.label, word)))
  found.sort_by(option => text_search.fold(option.label))
  found.sort_by(option => not text_search.fold(option.label).starts_with(start))
  found.truncate(most_offered)
  found
}

test "a jeweler is found by name or city, however many others match" {
  labels = List.filled_by(150, i => "Anand {i} Gems, Surat") + ["Gems, Surat", "amar, Pune"]
  options = labels.map(label => Option { value: label, label })
  expect best_matches(options, "").size == 100
    and best_matches(options, "")[0].label == "amar, Pune"
  expect best_matches(options, "gems, surat")[0].label == "Gems, Surat"
  expect best_matches(options, each("PUNE", " pune amar")).map(option => option.label)
    == ["amar, Pune"]
  expect best_matches(options, "amar surat").is_empty()
}
