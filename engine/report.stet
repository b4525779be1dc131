// What a study found.
import ./series { Record, StudyPlan }

pub data Report { plan: StudyPlan, records: List<Record> }

pub fn summarize(plan: StudyPlan, take records: List<Record>) -> Report { Report { plan, records } }
