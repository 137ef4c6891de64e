// What the analyst's file defines, once `reader` has read it.
import ./calendar { Day }
import ./ingredients { Trace }
import ./schedule { Schedule }
import ./step { Step, StepId, are_sound, used_by }
import ./words { Count }

// A source or a derived column. It owns the steps from `first_step` to `step`, which is its value.
pub data Column { name: Text, line: Int, statement: Text, first_step: StepId, step: StepId }

pub spec fn Column.is_within(self, steps: [Step]) -> Bool { 0 <= @first_step <= @step < steps.size }

pub type Definitions {
  pub readonly horizon: Count,  // How many days after it's made the forecast is for.
  pub readonly schedule: Schedule,
  pub readonly steps: List<Step>,
  pub readonly columns: List<Column>,
  pub readonly inputs: List<Column>,
}
  claim are_sound(@steps)
  claim every column in @columns { column.is_within(@steps) }
  claim every input in @inputs { input.is_within(@steps) }

pub fn Definitions.new(
  horizon: Count,
  schedule: Schedule,
  take steps: List<Step>,
  take columns: List<Column>,
  take inputs: List<Column>,
) -> Definitions {
  proved require are_sound(steps)
  proved require every column in columns { column.is_within(steps) }
  proved require every input in inputs { input.is_within(steps) }

  Definitions { horizon, schedule, steps, columns, inputs }
}

// Traces the value of a column that's read by the forecast made on `today`.
pub fn Definitions.trace(self, column: Column, today: Day) -> Trace {
  from self
  require 0 <= column.step < @steps.size
  claim result.steps == @steps and result.id == column.step and result.day == today + @horizon

  ingredients.trace(@steps, column.step, today + @horizon)
}

pub fn Definitions.sources(self) -> List<Column> {
  @columns.filter(column => @steps[column.step] is :source(_))
}

// The sources and columns that no input depends on.
pub fn Definitions.unused_columns(self) -> List<Column> {
  is_used = used_by(@steps, @inputs.map(input => input.step))
  @columns.filter(column => not is_used[column.step])
}
