// The steps that record what's sent to an account's contacts, and act on their links.
part of state

// Returns the recovery if this notice of it is still to be sent.
pub fn State.awaiting(self, notice: NoticeId, now: Moment) -> Recovery? {
  recovery = try @recoveries.get(notice.recovery)
  is_pending = recovery.notices.has(Notice { to: notice.to, batch: notice.batch })
    and @account(recovery.account).contacts.has(notice.to)
  if is_pending and recovery.is_open() and @is_live(recovery, now) { recovery } else { none }
}

// When the recovery's wait ends, or would end if it began now.
pub fn State.end_of_wait(self, recovery: Recovery, now: Moment) -> Moment {
  if recovery.stage is :waiting(until) { return until }
  @account(recovery.account).end_of_new_wait(@policy, recovery.promised_end(), now)
}

// Holds the wait to the end that an email gives. Returns false if that email mustn't be sent, since
// the notice has been dropped, or the wait has become shorter since it was written.
pub fn State.make_promise(edit self, notice: NoticeId, promise: Promise, now: Moment) -> Bool {
  claim if result {
    @recoveries.row(notice.recovery) is some(row) and match row.stage {
      :waiting(until) => until >= promise.until
      else => row.promises.get(notice.to) == promise
    }
  }

  var recovery = @awaiting(notice, now) else return false
  if @end_of_wait(recovery, now) < promise.until { return false }
  if recovery.stage is :waiting(_) { return true }

  recovery.promise(notice.to, promise)
  @recoveries.put(notice.recovery, recovery)
  true
}

// For an email that surely wasn't delivered. Otherwise it could undo a later policy's shorter wait.
pub fn State.withdraw_promise(edit self, notice: NoticeId, promise: Promise) {
  _ = @recoveries.update(notice.recovery, recovery => {
    if recovery.promises.get(notice.to) == promise { _ = recovery.promises.swap_remove(notice.to) }
  })
}

// Returns false if the notice is no longer to be sent.
pub fn State.add_link(edit self, notice: NoticeId, hash: Hash, now: Moment) -> Bool {
  claim if result {
    @recoveries.row(notice.recovery) is some(row) and @is_link_to(row, hash)
  }

  var recovery = @awaiting(notice, now) else return false
  @keep_link(edit recovery.links, Link { hash, to: notice.to }, now)
  @recoveries.put(notice.recovery, recovery)
  true
}

fn State.keep_link(edit self, edit firsts: List<Link>, link: Link, now: Moment) {
  if @later_links.has(link.hash) { panic("each link is random") }
  if firsts.first_where(other => other.to == link.to) is some(first) {
    @later_links.insert(link.hash, LaterLink { first: first.hash, review_at: now + lifetime })
  } else {
    firsts.push(link)
  }
}

// Moves out the later links that an earlier release kept in the recovery's row.
pub fn State.move_later_links(edit self, id: Str, now: Moment) {
  var recovery = @recoveries.get(id) else return
  var firsts = List<Link>()
  for done, link in recovery.links {
    invariant every i in 0..done {
      firsts.has(recovery.links[i])
        or (@later_links.row(recovery.links[i].hash) is some(later)
          and firsts.has(Link { hash: later.first, to: recovery.links[i].to }))
    }

    invariant every hash: Text {
      (old self).later_links.row(hash) is none
        or @later_links.row(hash) == (old self).later_links.row(hash)
    }

    @keep_link(edit firsts, link, now)
  }

  recovery.links = firsts
  @recoveries.put(id, recovery)
}

// Removes a later link that has stopped working. One that still works is looked at again later.
pub fn State.review_link(edit self, hash: Hash, now: Moment) {
  link = @later_links.get(hash) else return
  if @recoveries.count_by(it => it.link, link.first) == 0 {
    @later_links.remove(hash)
  } else {
    @later_links.put(hash, LaterLink { ..link, review_at: now + lifetime })
  }
}

// The relay's answer counts for nothing if the notice was dropped while it was on its way.
pub fn State.record_delivery(edit self, notice: NoticeId, delivery: Delivery, now: Moment) {
  var recovery = @awaiting(notice, now) else return
  recovery.notices = recovery.notices.map(other => if other.to == notice.to {
    Notice { ..other, delivery }
  } else {
    other
  })

  if recovery.stage is :notifying and delivery is :sent { @begin_wait(edit recovery, now) }
  @recoveries.put(notice.recovery, recovery)
}

pub fn State.linked_recovery(self, hash: Hash, now: Moment) -> (Text, Recovery)? {
  first = @later_links.get(hash)?.first else hash
  (id, recovery) = try @recoveries.find(it => it.link, first)
  if @is_live(recovery, now) { (id, recovery) } else { none }
}

// Cancels the link's recovery unless it's too late, and returns it as it then is.
pub fn State.object(edit self, hash: Hash, now: Moment) -> Recovery? {
  // A link cancels its recovery whenever the owner could, and the answer says that it has.
  claim every id: Text {
    if (old self).live_recovery(id, now) is some(was)
        and (old self).is_link_to(was, hash)
        and was.stage is not :completed {
      succeeds
        and @recoveries.row(id)?.stage == some(:canceled)
        and result?.stage == some(:canceled)
    }
  }

  // It can do nothing else.
  claim identical(@policy, old @policy) and identical(@accounts, old @accounts)
  claim identical(@later_links, old @later_links)
  claim every id: Text {
    identical(@recoveries.row(id), (old self).recoveries.row(id))
      or ((old self).recoveries.row(id) is some(was)
        and (old self).is_link_to(was, hash)
        and was.is_open()
        and identical(@recoveries.row(id), some(Recovery { ..was, stage: :canceled })))
  }

  (id, recovery) = try @linked_recovery(hash, now)
  if recovery.is_open() { @cancel(id, now) }
  @recovery(id, now)
}

// A link is removed, and not just ignored, or adding its contact again would bring it back.
fn State.drop_links(edit self, name: Str, kept: Contacts) {
  claim @has_only_dropped_links_since(old self, name, kept)
  claim every id: Text { @has_links_only_to(id, name, kept) }

  ids = @recoveries.all_with_key(it => it.linked_by_account, name).keys()
  for done, id in ids {
    invariant @has_only_dropped_links_since(old self, name, kept)
    invariant every i in 0..done { @has_links_only_to(ids[i], name, kept) }

    _ = @recoveries.update(id, recovery => recovery.links.retain(link => kept.has(link.to)))
  }
}

// Reassessing then gives each of those contacts a new notice, which is tried at once.
fn State.drop_refused_notices(edit self, name: Str) {
  claim @has_only_dropped_refusals_since(old self, name)

  for id in @recoveries.all_with_key(it => it.rests_on, name).keys() {
    invariant @has_only_dropped_refusals_since(old self, name)

    _ = @recoveries.update(id, recovery => if recovery.account == name {
      recovery.notices.retain(notice => notice.delivery is not :refused)
    })
  }
}
