// Moving what an earlier release stored to where this one keeps it.
part of state

// Moves out the later links that an earlier release kept in the recovery's row.
pub fn State.move_later_links(edit self, id: Str, now: Moment) {
  var recovery = @recoveries.get(id) else return
  var firsts = List<Link>()
  for done, link in recovery.links {
    invariant every i in 0..done {
      firsts.has(recovery.links[i])
        or (@later_links.row(recovery.links[i].hash) is some(later)
          and firsts.has(Link { hash: later.first, to: recovery.links[i].to }))
    }

    invariant every hash: Text {
      (old self).later_links.row(hash) is none
        or @later_links.row(hash) == (old self).later_links.row(hash)
    }

    @keep_link(edit firsts, link, now)
  }

  recovery.links = firsts
  @recoveries.put(id, recovery)
}
