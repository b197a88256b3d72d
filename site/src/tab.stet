// What can be chosen in the row of tabs.
import ./rules/jobs { Job }

pub type Tab = job(Job) | yours | challenge

// The tab after this one, while there are jobs left.
pub fn Tab.next_job(self) -> Tab? {
  :job(job) = self else return none
  :job(try job.next())
}
