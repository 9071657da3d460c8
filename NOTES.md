# Notes

## Open questions about the spec
None.

## Rules that must always hold
1. Nobody gets a new token for my account without enough independent evidence. Two proofs that rely
   on the same device count only once.
2. Anything reported lost counts for nothing, even if it was used before the report. That lasts
   until an administrator marks it as found, or every report of it has been taken back, and a proof
   that the loss voided stays void even then. The codes on a lost sheet count for nothing however
   the policy changes.
3. I get the whole waiting period to object, and it never ends before the time given in a notice of
   it that the relay accepted. A recovery that I cancel never gives a token.
4. Starting over never resets failed attempts or shortens a wait.
5. Each of my backup codes works exactly once. Once I have a new sheet, no code from an earlier one
   counts in any open recovery.
6. A claimant's token is good for its own recovery and nothing else. So it can't take back a loss
   that its recovery didn't report.
7. While the proofs that would be accepted from me now can get me back in, I'm asked for one that
   leads there, and only for one that leaves enough people to see me the rest of the way. It's one
   that I skipped or was denied only when I can't get in without one of those.
8. While I have contacts, no wait on my account begins until its notice has gone to one of them.
9. The link that I'm sent cancels that recovery until its token is collected, however much mail has
   failed, and can do nothing else.

## Other rules
These are the ones that neither SPEC.md nor README.md gives.

Proofs
- The next proof is the one that adds the most, among those that can still lead to enough. On a tie
  it's the first in the policy. Any other available proof is accepted too, even a skipped one.
- A skip goes by the proof's name, so it outlasts a change to that proof in the policy.
- The choice of the next proof counts each person once, even if they're listed twice, and ignores
  their daily limits. Someone who is both a colleague and staff may give either kind of proof, even
  if the way in needed them for the other. Someone whose proof was voided may give another.
- In any 24 hours a colleague may send 30 confirmations, and each clerk or administrator 300,
  counting any that are refused. More get 429. Denials aren't limited, and a restart clears the count.
- A policy has at most one backup-code proof, which has to name a device for its sheet. A policy
  whose proofs can't reach `strength_needed` is refused. Waits and lockouts are 1 second to 90 days.
- Only the letters A to Z, in either case, and the digits 0 to 9 count in a code, and every other
  character is ignored.
- A proof that has passed is void for good if the policy removes it or changes it in any way, or if
  the colleague who gave it is no longer named or their token ends. Their word still counts after
  they report their own phone lost.
- A desk check outlasts its clerk's token, so cancel the recoveries that a dishonest clerk confirmed.
- Sharing a device doesn't carry along a chain. If A needs the phone, C the laptop and B both, then
  A and C count together, and B counts with neither.
- A wrong code or a denial is a failed attempt, counted for the account and the method. From
  `max_failures` on, each one locks that method for `lockout_seconds`. A stranger can lock the codes,
  and keep them locked by one wrong code after each lockout.

Losses
- A claimant's report is believed even if they have proved nothing. So a stranger can disable an
  account's proofs that rely on devices, and void the owner's evidence. By taking the report back
  they can do that again and again, and leave nothing in `lost`.
- A report outlasts its recovery, even one that completes. So a claimant who starts over can't undo
  what their earlier recovery reported.
- A recovery that reports a device twice has one report to take back. An administrator's find ends
  every report of that device, so none of them can be used to take back a later loss.
- Reporting a phone lost doesn't end the account's token, or a stranger could take away the owner's
  right to cancel.

Recoveries
- Account names aren't secret. Starting a recovery tells anyone whether an account exists, and which
  of its proofs are available.
- An account can have many at once, each with its own evidence.
- Requests with a claimant's token ignore `Idempotency-Key`, so that a stranger can't fill the store
  with keys.
- Once there's enough evidence, no more proofs are taken. If the evidence stops being enough, the
  notices or the wait are called off, and the next wait is a whole one, with new notices. A change of
  `wait_seconds` or of the contacts doesn't move a wait that has begun.
- A recovery is removed a week after it starts, or a week after its wait ends. Being `notifying`
  doesn't put that off.
- Completing one resets the failed attempts, and cancels the account's other recoveries that have
  any evidence.
- For ten minutes after that, finishing again gives another token in place of the last, in case a
  reply was lost. The recovery is then removed.
- A closed account's recoveries end at once, and its name can't be used again.

Mail
- Addresses that differ only in their capitals are the same contact. So are two spellings of an
  international domain, if the part before the @ is ASCII. A list can't have both, and respelling
  one keeps its notices and links.
- An added contact gets a notice of each recovery that's `notifying`, `waiting` or `ready`. A removed
  one gets no more mail, and its links stop working even if it's added again.
- Pending mail is tried again after a second, and then at doubling intervals of up to ten minutes.
  A notice is tried until its recovery ends or is called off, and the email about a completed
  recovery for as long as it takes.
- An email is `refused` if the reply says that its address or its text is bad, whatever the words.
  Codes that may only mean a missing login or a spent quota, such as `554 5.7.1` or a plain 550 to
  its text, leave it `pending`.
- If the relay's answer is lost, or the service stops just then, the email is sent again. Each copy
  of a notice has its own link, and all of them work, even one whose text the relay turned down.
- If the wait gets shorter before the relay has a notice's whole text, that try is dropped, and the
  next gives the new time. After that the notice's time is kept unless the relay turns it down, even
  if the answer is lost, the contact is removed, or the wait is called off and begins again.
- A link's page shows whether its recovery is already canceled. Once that has completed or is gone,
  the page says to call the help desk.
- Links have no rate limit, or a stranger could use it up and keep the owner from objecting.
