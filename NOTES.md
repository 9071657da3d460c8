# Notes

## Open questions about the spec
- **How does the owner hear of a recovery?** The spec names no channel, so the service sends
  nothing. The owner can list their account's recoveries, and an administrator can list everyone's.
  Something has to poll that list and tell the owner, or the wait protects only those who look.
- **Whose report of a loss is believed?** Anyone's, even a claimant's who has proved nothing, and
  for the whole account. Otherwise a thief could go on using a phone that its owner has reported.
  The price is that a stranger can disable an account's proofs that rely on devices, until an
  administrator marks the devices found.
- **Does sharing a device carry along a chain?** No. If A needs the phone, C the laptop and B both,
  then A and C count together, and B counts with neither.
- **Are account names secret?** No. Starting a recovery tells anyone whether an account exists, and
  which of its proofs are available.

## Rules that must always hold
1. Nobody gets a new token for my account without enough independent evidence. Two proofs that rely
   on the same device count only once.
2. Anything reported lost counts for nothing, even if it was used before the report.
3. I get the whole waiting period to object, and a recovery that I cancel never gives a token.
4. Starting over never resets failed attempts or shortens a wait.
5. Each of my backup codes works exactly once.
6. A claimant's token is good for its own recovery and nothing else.
7. While the proofs that I have left can get me back in, I'm asked for one that leads there.
