// An administrator's changes to an account.
part of state

pub fn State.set_colleagues(edit self, name: Name, take colleagues: Colleagues, now: Moment) {
  var account = error.found(@accounts.get(name))
  error.check(not colleagues.has(name), "Nobody can vouch for themselves.")
  error.check(colleagues.all(colleague => @accounts.has(colleague)), "A colleague has no account.")
  account.colleagues = colleagues
  @accounts.put(name, account)
  @reassess_around(name, now)
}

pub fn State.set_contacts(edit self, name: Str, take contacts: Contacts, now: Moment) {
  // No link to a removed contact is left, so adding that contact again can't bring one back.
  claim if succeeds {
    every id: Text { @has_links_only_to(id, name, old contacts) }
  }

  var account = error.found(@accounts.get(name))
  @drop_links(name, kept: contacts)
  account.contacts = contacts
  @accounts.put(name, account)
  @reassess_around(name, now)
  @retry_refused_notices(name)
}

pub fn State.revoke_token(edit self, name: Str, now: Moment) {
  if not @accounts.update(name, account => { account.token = none }) { fail error.not_found() }
  @reassess_around(name, now)
}

pub fn State.close_account(edit self, name: Str, now: Moment) {
  @revoke_token(name, now)
  _ = @accounts.update(name, account => { account.is_closed = true })
}
