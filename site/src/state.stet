// The board, and what follows from it. Keeping it in the browser is left to the parts, in state/.
import storage
import extra/undo as versions
import ./example
import ./rules/board { Board }
import ./rules/contests
import ./rules/figures { Measure }
import ./rules/names
import ./rules/next_test
import ./rules/reading
import ./rules/shortlist/shortlist { Shortlist }
import ./rules/standing
import ./scale { Scale }

part state/saving, state/undoing, state/unreadable

pub live current = @saved.value

// The rules prove this of each way to make or change a board. This notices a way around them.
tested claim names.first_unclear(@current.concepts) is none

pub live standings = standing.standings(@current)
pub live running = standing.in_running(@standings)
pub live pairings = contests.pair_up(@running)
pub live trials = next_test.rank_trials(@running, @pairings.contests, @current.requirements)
pub live shortlist = Shortlist.of(@current)
live scales = Measure.all.map(measure => Scale.across(@current, measure))

pub fn scale_of(measure: Measure) -> Scale { @scales[Int(measure)] }
