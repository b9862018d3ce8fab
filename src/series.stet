// A named column of figures, and what the editor has declared them to be.
import ./amounts { Places }
import ./calendars { Calendar }
import ./cells { Cell }
import ./spans { Span }
import ./timelines { Timeline }

pub type Kind = total | average | snapshot

pub data Series {
  name: Text,
  kind: Kind,
  file: Text,
  calendar: Calendar,
  places: Places,
  timeline: Timeline,
}

pub fn Series.cell(self, period: Span) -> Cell {
  match @kind {
    :total => cells.total(@timeline, period)
    :average => cells.average(@timeline, period)
    :snapshot => cells.snapshot(@timeline, period)
  }
}
