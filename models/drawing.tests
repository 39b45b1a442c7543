// The steps that a test can draw, and the file that each one brings.

import ./slow_directory { Holiday, Model, ModelCooling, ModelFile, ModelId, ModelRow, ModelVenue }

// The days from the last accepted file to this one.
pub type Gap = Int where -1 <= it <= 4

// It wraps around in a file that has fewer rows.
pub type RowPosition = Int where 0 <= it <= 3

// Each file is an edit of the last good one, since a random file would seldom be accepted.
pub type Edit =
  | put(ModelRow)
  | add(ModelRow)
  | remove(ModelId)
  | move(id: ModelId, venue: ModelVenue)
  | reissue(position: RowPosition, id: ModelId, says_so: Bool)
  | clear

pub type Edits = List<Edit> where it.size <= 3

// With -1, the file is dated tomorrow.
pub type DaysLate = Int where -1 <= it <= 6

// The cooling changes, and then the program restarts, before the file comes. If the new cooling is
// refused, a caller who `insists` takes away each holiday that it left out, and gives it again.
pub data Step {
  gap: Gap,
  edits: Edits,
  removed_holiday: Holiday? = none,
  cooling: ModelCooling? = none,
  insists: Bool = false,
  restarts: Bool = false,
  days_late: DaysLate = 0,
  is_meant: Bool = false,
}

pub type Steps = List<Step> where it.size <= 25

pub fn next_file(model: Model, step: Step) -> ModelFile {
  day = max(1, model.last_day() + step.gap)
  var rows = model.rows_on(day)
  for change in step.edits {
    match change {
      :put(row) => rows = rows.filter(other => other.id != row.id) + [row]
      :add(row) => rows.push(row)
      :remove(id) => rows.retain(row => row.id != id)
      :move(id, venue) =>
        rows = rows.map(row => if row.id == id { ModelRow { ..row, venue } } else { row })
      :reissue(position, id, says_so) => if not rows.is_empty() {
        edit row = rows[position % rows.size]
        row.was = if says_so { row.id } else { none }
        row.id = id
      }
      :clear => rows.clear()
    }
  }

  ModelFile { day, rows }
}
