// The lemma that ties a moment to the rows which have been replayed.
part of timeline

pub proof fn rows_until(log: [Event], at: Int, moment: Moment) {
  require events.is_chronological(log)
  require 0 <= at < log.size - 1 and log[at].at <= moment < log[at + 1].at
  claim identical(logged.until(log, moment), log[..at + 1])
}
