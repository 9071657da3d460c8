// The steps that record what's sent to an account's contacts, and act on their links.
part of state

// Returns the recovery if this notice of it is still to be sent.
pub fn State.awaiting(self, notice: NoticeId, now: Moment) -> Recovery? {
  recovery = try @recoveries.get(notice.recovery)
  is_pending = recovery.notices.has(Notice { to: notice.to, batch: notice.batch })
  if is_pending and recovery.is_open() and @is_live(recovery, now) { recovery } else { none }
}

// Returns false if the notice is no longer to be sent.
pub fn State.add_link(edit self, notice: NoticeId, hash: Hash, now: Moment) -> Bool {
  var recovery = @awaiting(notice, now) else return false
  recovery.links.push(Link { hash, to: notice.to })
  @recoveries.put(notice.recovery, recovery)
  true
}

// The relay's answer counts for nothing if the notice was dropped while it was on its way.
pub fn State.record_delivery(edit self, notice: NoticeId, delivery: Delivery, now: Moment) {
  var recovery = @awaiting(notice, now) else return
  recovery.notices = recovery.notices.map(other => if other.to == notice.to {
    Notice { ..other, delivery }
  } else {
    other
  })

  @advance(notice.recovery, recovery, now)
}

pub fn State.linked_recovery(self, hash: Hash, now: Moment) -> (Text, Recovery)? {
  (id, recovery) = try @recoveries.find(it => it.link, hash)
  if @is_live(recovery, now) { (id, recovery) } else { none }
}

// Cancels the link's recovery unless it's too late, and returns it as it then is.
pub fn State.object(edit self, hash: Hash, now: Moment) -> Recovery? {
  (id, recovery) = try @linked_recovery(hash, now)
  if recovery.is_open() { @cancel(id, now) }
  @recovery(id, now)
}

// A link is removed, and not just ignored, or adding its contact again would bring it back.
fn State.drop_links(edit self, name: Str, kept: Contacts) {
  for id in @recoveries.all_with_key(it => it.linked_by_account, name).keys() {
    _ = @recoveries.update(id, recovery => recovery.links.retain(link => kept.has(link.to)))
  }
}
