# Reviews

## 2027-01-07, of 866af78

I ran the built server against a small relay of my own. I tried races (one code in 20 recoveries, a
link against a finish, six takings back against the owner's report), kills during 300 flaky notices,
a journal cut short, repeated requests, the rate limits, paging, odd names, addresses, bodies and
`PUBLIC_URL`s, 17 replies of a relay, and links in the log. Ten shapes of the largest policy took at
most 0.18 s a request. I found no way to a token without the evidence and the wait, and no way to
undo someone else's report. I didn't try a full disk, a changed clock, TLS or an earlier release's data.

Below, the policy is README.md's example. `ann` has ten codes and the one contact `a@home.example`.
To "prove" is to start a recovery, give a code, and have `dee` confirm `visit`.

### Bugs, worst first

**1. A notice can promise a longer wait than the owner gets.** It's rare, since the policy has to
change while the email is on its way to the relay.
- Input: `wait_seconds` is 259200, and the relay takes 3 s to greet. Prove, and a second later
  `PUT /policy` with `wait_seconds` at 2.
- Right answer: the wait ends no sooner than the notice that began it says, or the owner is told the
  new time. README.md says that a notice gives the wait's length, and the owner goes by that (rule 3).
- It did: the only notice said "The wait is 3 days, and ends at 2027-01-10 07:25:51 UTC". `ready_at`
  was 2027-01-07 07:25:56. Finishing then gave a token, and the link got 409.

**2. Mail that the relay refuses is given up with nothing in the log.**
- Input: the relay answers `RCPT` with `550 authentication required`. Prove. Then mend the relay, and
  restart. `550 relay not permitted`, `550 Daily sending quota exceeded` and `550 5.1.1 No such user`
  go the same way.
- Right answer: the log has the relay's reason. For a relay that "refuses every address", README.md
  says "The log says why a try failed", and gives mending the relay as a way to get it moving.
- It did: the notice was `refused`, and the log had no line about it, so a missing login looks like a
  bad address. With the relay mended, nothing was sent and the recovery stayed `notifying`. When the
  same reply met the email about a completed recovery, that was dropped, and no log or list showed it.

**3. Respelling an international domain ends the contact's links, if the part before the @ isn't ASCII.**
- Input: the contact is `zoë@müller.de`, and the relay offers SMTPUTF8. Prove, change the contact to
  `zoë@xn--mller-kva.de`, and `POST` to the first notice's link.
- Right answer: 200, the recovery is canceled, and there's no second notice. NOTES.md says that these
  are the same contact, and that respelling one keeps its notices and links. `j@müller.de` does so.
- It did: 404, the recovery stayed `waiting`, and a second notice was sent. A list with both
  spellings gets 200, where it should get 400.

### For the owner to decide

I saw each of these. README.md or NOTES.md allows or names them, but they could hurt a user.

- **Should a stranger be able to use up someone's codes and leave no sign on the account?** After each
  code that Ann gave, one stranger's recovery reported `code-sheet` lost and took that back. She ended
  with a strength of 0, `codes_left` at 0 and an empty `lost`. Nothing limits it.
- **Should retrying a refused notice begin the wait?** NOTES.md says to remove the address and add it
  back. For an only contact, the removal begins the wait. The relay refused the address again, and
  the claimant collected a token with no email ever sent.
- **Should `550 authentication required` be tried again?** NOTES.md says that a plain 550 is `refused`,
  and also that a reply that may only mean a missing login or a spent quota stays `pending`. The
  first three replies in bug 2 are both, and are `refused`.
- **Should a device be reportable while the policy doesn't name it?** A thief reported `code-sheet`,
  and the policy renamed it `paper`. Ann reported the name in her `lost`, as README.md advises, and got
  400 `unknown_device`. The thief took the report back, and a code passed. She also gets 400 while the
  code proof is out of the policy, and the sheet works once that's restored.
- **Should a claimant who starts twice be told why a loss stays?** If the first reply is lost, the
  second recovery's taking back of `phone` gets 200, and it stays lost until an administrator finds it.
  This is NOTES.md's open question. An `Idempotency-Key` doesn't help: though NOTES.md says that a
  claimant's requests ignore it, a repeated `POST /recoveries` gets 409 and no token.
- **Should a new sheet void a code that has passed?** A thief gave a code, and Ann got a new sheet
  without reporting the old one lost. That code still counted, and the thief collected a token.
- **A renamed phone is trusted again,** as an earlier ticket settled. Ann reported `phone` lost, the
  policy renamed it `mobile`, and `call` passed. The reply to the rename gives no warning.
