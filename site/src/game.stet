// The state of play.
import ./rules/jobs { Job }

pub var job = Job.garden

pub live site = @job.site()

pub fn choose_job(chosen: Job) { @job = chosen }
