// What a seafarer means to do from today on.

pub module

import json { Json }
import ./dates { Day }

pub data Plan { until: Day }

pub Plan is Json

pub type PlanError = ends_before_today(until: Day)

pub PlanError is Shown {
  fn text(self) -> Text {
    match self {
      :ends_before_today(until) => "the plan ends on {until}, which is before today"
    }
  }
}
