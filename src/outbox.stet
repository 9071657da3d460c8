// The queues of mail. A job only names its email, which is looked up and written again at each try.
import json { Json }
import server/jobs
import server/saved_state { Tx }
import server/store
import ./contacts { Contacts, Mailbox }
import ./recovery { Recovery }
import ./state { State }

pub data NoticeId { recovery: Text, to: Mailbox, batch: Int }
pub NoticeId is Json { is_saved = true }

pub data Notices {}

pub Notices is jobs.Queue {
  name = "notices"
  Value = NoticeId
}

// This has all that its email says, since the recovery may be gone before that's sent.
pub data Completion { account: Text, to: Mailbox, at: Moment }
pub Completion is Json { is_saved = true }

pub data Completions {}

pub Completions is jobs.Queue {
  name = "completions"
  Value = Completion
}

// Every change ends with this, so no step can leave mail that nothing will send.
pub fn update_queues(before: State, after: State, edit tx: Tx) {
  for_each_saved_row(before.recoveries, after.recoveries, (id, was, recovery) => {
    queue_new_notices(edit tx, id, was, recovery)
    if recovery.stage is :completed and was?.stage != some(:completed) {
      queue_completions(edit tx, recovery.account, after.account(recovery.account).contacts)
    }
  })

  for_each_saved_row(before.accounts, after.accounts, (name, was, account) => {
    if was is some(earlier) {
      drop_completions(edit tx, name, earlier.contacts, account.contacts)
    }
  })
}

// Visits each row that the change added or edited, along with what it was before. The store only
// shows those to a test, so this gives it one that always passes.
fn for_each_saved_row<Row: Copy + Owned + Equal, By: store.Indexes<Text, Row>>(
  before: store.Table<Text, Row, store.InMemory, By>,
  after: store.Table<Text, Row, store.InMemory, By>,
  visit: fn(Str, Row?, Row),
) {
  _ = after.all_changes(before, (key, was, row) => {
    if row is some(saved) { visit(key, was, saved) }
    true
  })
}

// A recovery numbers its batches in order. So a notice is new if its batch hadn't been given out
// before this change, and any other has had its job already.
fn queue_new_notices(edit tx: Tx, id: Str, was: Recovery?, recovery: Recovery) {
  first_new_batch = was?.next_batch else 0
  for notice in recovery.notices {
    if notice.batch < first_new_batch { continue }

    job = NoticeId { recovery: id, to: notice.to, batch: notice.batch }
    Notices {}.add(edit tx, recovery.account, job)
  }
}

fn queue_completions(edit tx: Tx, account: Str, contacts: Contacts) {
  for to, _ in contacts {
    Completions {}.add(edit tx, owner_of(account, to), Completion { account, to, at: tx.now })
  }
}

// A removed contact's jobs are dropped, or adding it again would bring them back. Its notices are
// dropped from their recoveries, which their jobs look at.
fn drop_completions(edit tx: Tx, account: Str, was: Contacts, kept: Contacts) {
  for to, _ in was {
    if not kept.has(to) { Completions {}.remove_for(edit tx, owner_of(account, to)) }
  }
}

fn owner_of(account: Str, to: Mailbox) -> Text { "{account} {to}" }
