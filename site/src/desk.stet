// The job that's open. Every change to it goes through here, and is saved at once.
import storage
import ./job { Job }
import ./sample { sample_job }
import ./span { Span, Station }

var opened_at = Clock.now()

live saved = storage.slot("job", sample_job(@opened_at))

pub live job: Job = @saved.value
pub live forecasts = @job.forecasts()

pub fn station(at: Station) -> Text { @job.units.station(at) }

pub fn range(span: Span) -> Text { @job.units.range(span) }

pub fn length(distance: Int) -> Text { @job.units.length(distance) }
