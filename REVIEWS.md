# Reviews

## 2027-01-07, of 866af78

I ran the built server against a small relay of my own. I tried races (one code in 20 recoveries, a
link against a finish, six takings back against the owner's report), kills during 300 flaky notices,
a journal cut short, repeated requests, the rate limits, paging, odd names, addresses, bodies and
`PUBLIC_URL`s, 17 replies of a relay, and links in the log. Ten shapes of the largest policy took at
most 0.18 s a request. I found no way to a token without the evidence and the wait, and no way to
undo someone else's report. I didn't try a full disk, a changed clock, TLS or an earlier release's data.

Below, the policy is README.md's example. `ann` has ten codes and the one contact `a@home.example`.
To "prove" is to start a recovery, give a code, and have `dee` confirm `visit`.

### Bugs, worst first

**1. A notice can promise a longer wait than the owner gets.** It's rare, since the policy has to
change while the email is on its way to the relay.
- Input: `wait_seconds` is 259200, and the relay takes 3 s to greet. Prove, and a second later
  `PUT /policy` with `wait_seconds` at 2.
- Right answer: the wait ends no sooner than the notice that began it says, or the owner is told the
  new time. README.md says that a notice gives the wait's length, and the owner goes by that (rule 3).
- It did: the only notice said "The wait is 3 days, and ends at 2027-01-10 07:25:51 UTC". `ready_at`
  was 2027-01-07 07:25:56. Finishing then gave a token, and the link got 409.

**2. Mail that the relay refuses is given up with nothing in the log.**
- Input: the relay answers `RCPT` with `550 authentication required`. Prove. Then mend the relay, and
  restart. `550 relay not permitted`, `550 Daily sending quota exceeded` and `550 5.1.1 No such user`
  go the same way.
- Right answer: the log has the relay's reason. For a relay that "refuses every address", README.md
  says "The log says why a try failed", and gives mending the relay as a way to get it moving.
- It did: the notice was `refused`, and the log had no line about it, so a missing login looks like a
  bad address. With the relay mended, nothing was sent and the recovery stayed `notifying`. When the
  same reply met the email about a completed recovery, that was dropped, and no log or list showed it.

**3. Respelling an international domain ends the contact's links, if the part before the @ isn't ASCII.**
- Input: the contact is `zoë@müller.de`, and the relay offers SMTPUTF8. Prove, change the contact to
  `zoë@xn--mller-kva.de`, and `POST` to the first notice's link.
- Right answer: 200, the recovery is canceled, and there's no second notice. NOTES.md says that these
  are the same contact, and that respelling one keeps its notices and links. `j@müller.de` does so.
- It did: 404, the recovery stayed `waiting`, and a second notice was sent. A list with both
  spellings gets 200, where it should get 400.

### For the owner to decide

I saw each of these. README.md or NOTES.md allows or names them, but they could hurt a user.

- **Should a stranger be able to use up someone's codes and leave no sign on the account?** After each
  code that Ann gave, one stranger's recovery reported `code-sheet` lost and took that back. She ended
  with a strength of 0, `codes_left` at 0 and an empty `lost`. Nothing limits it.
- **Should retrying a refused notice begin the wait?** NOTES.md says to remove the address and add it
  back. For an only contact, the removal begins the wait. The relay refused the address again, and
  the claimant collected a token with no email ever sent.
- **Should `550 authentication required` be tried again?** NOTES.md says that a plain 550 is `refused`,
  and also that a reply that may only mean a missing login or a spent quota stays `pending`. The
  first three replies in bug 2 are both, and are `refused`.
- **Should a device be reportable while the policy doesn't name it?** A thief reported `code-sheet`,
  and the policy renamed it `paper`. Ann reported the name in her `lost`, as README.md advises, and got
  400 `unknown_device`. The thief took the report back, and a code passed. She also gets 400 while the
  code proof is out of the policy, and the sheet works once that's restored.
- **Should a claimant who starts twice be told why a loss stays?** If the first reply is lost, the
  second recovery's taking back of `phone` gets 200, and it stays lost until an administrator finds it.
  This is NOTES.md's open question. An `Idempotency-Key` doesn't help: though NOTES.md says that a
  claimant's requests ignore it, a repeated `POST /recoveries` gets 409 and no token.
- **Should a new sheet void a code that has passed?** A thief gave a code, and Ann got a new sheet
  without reporting the old one lost. That code still counted, and the thief collected a token.
- **A renamed phone is trusted again,** as an earlier ticket settled. Ann reported `phone` lost, the
  policy renamed it `mobile`, and `call` passed. The reply to the rename gives no warning.

## 2027-01-07, of db39e1c

This looks where the review above didn't. The code is the same, so that one's bugs are still open.

I ran the built server with its clock moved both ways, with its disk writes and syncs made to fail,
and with its memory filled by 95,000 recoveries. I gave it the data of three earlier releases, went
back to each, and replaced its folder while in use. I tried STARTTLS and port 465, bad certificates,
refusals at each step of SMTP, slow relays, 15,000 notices from one change of policy, a proxy's
headers, links with tracking queries, and a search for the slowest policy (0.2 s). I lost no data,
and found no way to a token without the evidence and the wait. Nothing went to a remote relay without
TLS. I didn't try a real browser, a disk that's really full, or a restore from a backup.

The policy, `ann` and "prove" are as above.

### Bugs, worst first

**1. After weeks of retried notices, the owner's link can't cancel, but the claimant can finish.**
It's rare, since it takes a wait of over a month.
- Input: `wait_seconds` is 7776000, and the contacts are `a@`, `b@` and `c@home.example`. The relay
  accepts the notice to `a@`, and answers the text of the other two with `554 5.7.1 Message rejected
  as spam` every time. Prove, and move the clock on 11 minutes at a time for 40 days, which is about
  10,500 tries. Then `POST` to the link that `a@` got.
- Right answer: 200, and the recovery is canceled (rules 3 and 12).
- It did: 422 `over_cpu`, as JSON, eleven times out of eleven. Finishing after the wait then gave a
  token. At 33 days the link still worked, in 0.2 s, so the day depends on the machine. The owner's
  token and the administrator's could still cancel at 40 days. On data that a scratch build had run
  ahead to 25,000 tries, or 87 days, those got 422 too, as did `POST /me/lost`, finishing, and
  `PUT /policy`.

**2. A working relay that's slow to answer is never given any mail.**
- Input: the relay takes 25 s to answer `RCPT`, as one that checks the address with its domain may.
  Prove. A relay that takes 25 s to greet goes the same way.
- Right answer: a later try gets through, and the wait begins. SMTP allows five minutes for each of
  these replies (RFC 5321, 4.5.3.2), and README.md and NOTES.md give no shorter limit.
- It did: seven tries in four minutes all hung up first, with "the relay stopped answering" in the
  log for `RCPT`. Nothing was sent, and the recovery stayed `notifying`.

**3. A notice gives the wrong length for a wait that began before the release with mail.**
- Input: under fdb52dc, with `wait_seconds` at 3600, prove. Start this release on that data, set
  `wait_seconds` to 259200, and add Ann's contact.
- Right answer: "The wait is 1 hour", or no length at all. README.md says that a notice gives the
  wait's length, and NOTES.md that a change of `wait_seconds` doesn't move a wait.
- It did: at 08:16:54 it sent "The wait is 3 days, and ends at 2027-01-07 09:16:54 UTC". The end is
  right, but an owner who goes by the length is too late.

**4. Only ASCII dashes and spaces are ignored in a code.**
- Input: a right code with its hyphens as U+2010, en dashes or no-break spaces, or with a tab or a
  newline after it, as when it's pasted from a document.
- Right answer: 200. NOTES.md says that "dashes and spaces in a code don't matter".
- It did: 422 `wrong_code` for each. After those five, the code as printed got 423 `locked`.

### For the owner to decide

I saw each of these. README.md or NOTES.md allows or names them, but they could hurt a user.

- **Should marking a sheet as replaced bring back its old codes?** README.md gives one route for "found
  or replaced". Ann reported `code-sheet` lost, and `root` used that route before issuing the new
  sheet. A code from the lost sheet passed in between, and still counted after the new one.
- **Should a witness be able to take back their word?** `bo` vouched, and his denial afterwards got
  409. So did a clerk's denial of a `waiting` recovery, and her cancel got 403. The wait went on.
- **Should the owner be told of a denial?** `dee` denied `visit`, and `eve` then confirmed it for the
  same claimant. The list of recoveries showed only `eve`, and a notice has only what passed.
- **Should an administrator be able to end a wait that was a mistake?** Ann proved while the clock was
  a year ahead. With the clock put right and that recovery canceled, her next wait was 365 days. A
  mistyped `wait_seconds` of 90 days stuck in the same way. It follows from rule 4, but no route
  undoes it, and a closed account's name can't be used again.
- **Should an administrator be able to end a lockout?** After a stranger's five wrong codes, a new
  sheet's code got 423, even with a shorter `lockout_seconds`. `bo` denied one recovery five times, and
  with his account closed, another colleague still got 423. The account's view shows neither lockout.
- **Should a wait run while the owner can't object?** With the service down for the whole wait, the
  claimant collected a token as it came back, and the link got 409. While the disk failed, the link
  got 503 or 507 as JSON, and `/healthz` said `ok`.
- **Should a new contact get time to object?** Ann's only contact was replaced once the recovery was
  `ready`, as it might be if a thief held that mailbox. The claimant finished at once, and the new
  address got only the email that it had completed.
- **Should leaving, or a lost phone, end someone's word?** With the account `dee` closed, her desk token
  still confirmed `visit`. After `bo` reported his own phone lost, his token vouched, and the claimant
  collected Ann's.
- **Should the server start with one token in both `ADMIN_TOKENS` and `DESK_TOKENS`?** It does, and the
  clerk is then the administrator. It refuses a token that's repeated within `DESK_TOKENS`.
