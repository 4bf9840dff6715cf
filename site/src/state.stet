// The board as this browser has saved it, and what follows from it.
import storage
import ./example
import ./rules/board { Board }
import ./rules/figures { Measure }
import ./rules/standing
import ./scale { Scale }

live saved = storage.slot("cooling-funnel", example.laptop(), area: :unsent)

pub live current = @saved.value
pub live standings = standing.standings(@current)
live scales = Measure.all.map(measure => Scale.across(@current, measure))

pub fn scale_of(measure: Measure) -> Scale { @scales[Int(measure)] }

pub fn change(make_change: pure fn(edit Board)) { @saved.change(make_change) }
