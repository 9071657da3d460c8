// The queue of mail. A job only names its email, which is looked up and written again at each try.
import json { Json }
import server/jobs
import server/saved_state { Tx }
import ./contacts { Mailbox }
import ./state { State }

pub data NoticeId { recovery: Text, to: Mailbox, batch: Int }
pub NoticeId is Json { is_saved = true }

pub data Notices {}

pub Notices is jobs.Queue {
  name = "notices"
  Value = NoticeId
}

// Every change ends with this, so no step can leave a notice that nothing will send.
pub fn add_jobs(before: State, after: State, edit tx: Tx) {
  _ = after.recoveries.all_changes(before.recoveries, (id, was, row) => {
    recovery = row else return true
    for notice in recovery.notices {
      if notice.batch >= (was?.next_batch else 0) {
        Notices {}.add(edit tx, recovery.account, NoticeId {
          recovery: id,
          to: notice.to,
          batch: notice.batch,
        })
      }
    }

    true
  })
}
