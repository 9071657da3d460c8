// The jobs that run beside the routes, for as long as the server does.
import server/http
import server/jobs
import ./mailer { Mailer }
import ./state { database }

pub fn add_jobs(edit router: http.Router<Text>, sender: Mailer?) {
  from sender

  router.background(remove_expired_recoveries)
  router.background(review_later_links)
  router.background(move_old_links)

  // Without a relay, mail stays in its queues.
  router.background(() => if sender is some(it) { it.send_notices() })
  router.background(() => if sender is some(it) { it.send_completions() })
}

fn remove_expired_recoveries() {
  jobs.when_due(
    database,
    state => state.recoveries.times(it => it.expires),
    (state, _, id) => state.remove_recovery(id),
  )
}

fn review_later_links() {
  jobs.when_due(
    database,
    state => state.later_links.times(it => it.review_at),
    (state, tx, hash) => state.review_link(hash, tx.now),
  )
}

fn move_old_links() {
  jobs.when_due(
    database,
    state => state.recoveries.times(it => it.crowded),
    (state, tx, id) => state.move_later_links(id, tx.now),
  )
}
