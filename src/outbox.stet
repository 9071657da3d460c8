// The queues of mail. A job only names its email, which is looked up and written again at each try.
import json { Json }
import server/jobs
import server/saved_state { Tx }
import ./contacts { Contacts, Mailbox }
import ./state { State }

pub data NoticeId { recovery: Text, to: Mailbox, batch: Int }
pub NoticeId is Json { is_saved = true }

pub data Notices {}

pub Notices is jobs.Queue {
  name = "notices"
  Value = NoticeId
}

// This has all that its email says, since the recovery may be gone before that's sent.
pub data Completion { account: Text, to: Mailbox, at: Moment }
pub Completion is Json { is_saved = true }

pub data Completions {}

pub Completions is jobs.Queue {
  name = "completions"
  Value = Completion
}

// Every change ends with this, so no step can leave mail that nothing will send.
pub fn add_jobs(before: State, after: State, edit tx: Tx) {
  _ = after.recoveries.all_changes(before.recoveries, (id, was, row) => {
    recovery = row else return true
    for notice in recovery.notices {
      if notice.batch >= (was?.next_batch else 0) {
        Notices {}.add(edit tx, recovery.account, NoticeId {
          recovery: id,
          to: notice.to,
          batch: notice.batch,
        })
      }
    }

    if recovery.stage is :completed and was?.stage != some(:completed) {
      for to in after.account(recovery.account).contacts.keys() {
        Completions {}.add(edit tx, owner_of(recovery.account, to), Completion {
          account: recovery.account,
          to,
          at: tx.now,
        })
      }
    }

    true
  })
}

pub fn drop_completions(edit tx: Tx, account: Str, was: Contacts, kept: Contacts) {
  for to in was.keys() {
    if not kept.has(to) { Completions {}.remove_for(edit tx, owner_of(account, to)) }
  }
}

fn owner_of(account: Str, to: Mailbox) -> Text { "{account} {to}" }
