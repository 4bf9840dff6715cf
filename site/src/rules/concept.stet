// One card on the board.
import json { Json }
import ./figures { Figures }

// `next_test` is what would narrow a figure at that stage.
pub table Stage | label: Str  | next_test: Str {
  sketched      | "Sketched"  | "Simulate"
  simulated     | "Simulated" | "Measure"
  measured      | "Measured"  | "Remeasure"
}

pub Stage is Json

// Any change to an estimate is a revision. A new name or note isn't.
pub data Estimate is Json { stage: Stage, figures: Figures }

// A reopened concept keeps its rival's name, since the rival itself may have been deleted.
pub type Status = in_play | dropped(rival: Int) | reopened(rival_name: Text)

pub Status is Json

pub data Concept is Json {
  key id: Int,
  name: Text,
  note: Text,
  estimate: Estimate,
  earlier: List<Estimate> = [],
  status: Status = :in_play,
}

pub fn Concept.figures(self) -> Figures { @estimate.figures }

pub fn Concept.first_estimate(self) -> Estimate { @earlier.first() else @estimate }

pub fn Concept.is_dropped(self) -> Bool { @status is :dropped(_) }
