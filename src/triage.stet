// What a run with a file of known slowdowns adds to the report.
import ./known

pub data Triage { rows: List<known.Row> }

pub fn Triage.new(rows: [known.Row]) -> Triage { Triage { rows } }
