// The links in notices: saving them, canceling by them and removing them.
part of state

// Returns false if the notice is no longer to be sent.
pub fn State.add_link(edit self, notice: NoticeId, hash: Hash, now: Moment) -> Bool {
  claim if result {
    @recoveries.row(notice.recovery) is some(row) and @is_link_to(row, hash)
  }

  var recovery = @awaiting(notice, now) else return false
  @keep_link(edit recovery.links, Link { hash, to: notice.to }, now)
  @recoveries.put(notice.recovery, recovery)
  true
}

fn State.keep_link(edit self, edit firsts: List<Link>, link: Link, now: Moment) {
  if @later_links.has(link.hash) { panic("each link is random") }
  if firsts.first_where(other => other.to == link.to) is some(first) {
    @later_links.insert(link.hash, LaterLink { first: first.hash, review_at: now + lifetime })
  } else {
    firsts.push(link)
  }
}

pub fn State.linked_recovery(self, hash: Hash, now: Moment) -> (Text, Recovery)? {
  first = @later_links.get(hash)?.first else hash
  (id, recovery) = try @recoveries.find(it => it.link, first)
  if @is_live(recovery, now) { (id, recovery) } else { none }
}

// Cancels the link's recovery unless it's too late, and returns it as it then is.
pub fn State.object(edit self, hash: Hash, now: Moment) -> Recovery? {
  // A link cancels its recovery whenever the owner could, and the answer says that it has.
  claim every id: Text {
    if (old self).live_recovery(id, now) is some(was)
        and (old self).is_link_to(was, hash)
        and was.stage is not :completed {
      succeeds
        and @recoveries.row(id)?.stage == some(:canceled)
        and result?.stage == some(:canceled)
    }
  }

  // It can do nothing else.
  claim identical(@policy, old @policy) and identical(@accounts, old @accounts)
  claim identical(@later_links, old @later_links)
  claim every id: Text {
    identical(@recoveries.row(id), (old self).recoveries.row(id))
      or ((old self).recoveries.row(id) is some(was)
        and (old self).is_link_to(was, hash)
        and was.is_open()
        and identical(@recoveries.row(id), some(Recovery { ..was, stage: :canceled })))
  }

  (id, recovery) = try @linked_recovery(hash, now)
  if recovery.is_open() { @cancel(id, now) }
  @recovery(id, now)
}

// A link is removed, and not just ignored, or adding its contact again would bring it back.
fn State.drop_links(edit self, name: Str, kept: Contacts) {
  claim @has_only_dropped_links_since(old self, name, kept)
  claim every id: Text { @has_links_only_to(id, name, kept) }

  ids = @recoveries.all_with_key(it => it.linked_by_account, name).keys()
  for done, id in ids {
    invariant @has_only_dropped_links_since(old self, name, kept)
    invariant every i in 0..done { @has_links_only_to(ids[i], name, kept) }

    _ = @recoveries.update(id, recovery => recovery.links.retain(link => kept.has(link.to)))
  }
}

// Removes a later link that has stopped working. One that still works is looked at again later.
pub fn State.review_link(edit self, hash: Hash, now: Moment) {
  link = @later_links.get(hash) else return
  if @recoveries.count_by(it => it.link, link.first) == 0 {
    @later_links.remove(hash)
  } else {
    @later_links.put(hash, LaterLink { ..link, review_at: now + lifetime })
  }
}

spec fn State.is_link_to(self, recovery: Recovery, hash: Hash) -> Bool {
  first = @later_links.row(hash)?.first else hash
  any link in recovery.links { link.hash == first }
}

// Nothing has changed, except that this account's recoveries have lost links to other contacts.
spec fn State.has_only_dropped_links_since(
  self,
  earlier: State,
  name: Str,
  kept: Contacts,
) -> Bool {
  identical(@policy, earlier.policy) and identical(@accounts, earlier.accounts) and every id: Text {
    match (earlier.recoveries.row(id), @recoveries.row(id)) {
      (some(was), some(recovery)) => identical(recovery, Recovery { ..was, links: recovery.links })
        and (every link in recovery.links { was.links.has(link) })
        and every link in was.links {
          recovery.links.has(link) or (was.account == name and not kept.has(link.to))
        }
      (was, recovery) => was is none and recovery is none
    }
  }
}

spec fn State.has_links_only_to(self, id: Str, name: Str, contacts: Contacts) -> Bool {
  recovery = @recoveries.row(id) else return true
  recovery.account != name or every link in recovery.links { contacts.has(link.to) }
}
