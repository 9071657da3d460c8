// The words of each email.
import time
import ./recovery { Evidence, Recovery }
import ./state { State }

pub data Letter { subject: Text, text: Text }

pub fn notice(state: State, recovery: Recovery, link: Str, until: Moment, now: Moment) -> Letter {
  Letter {
    subject: "Someone is recovering your account {recovery.account}",
    text: """
      Someone has asked to get back into your account, {recovery.account}.
      These proofs have passed:

      {recovery.evidence.map(item => "- {describe(item)}").join("\n")}

      {describe_wait(state, recovery, until, now)}

      If this is you, there's nothing to do. If it isn't, open this link and
      press the button to cancel. You don't need to sign in.

      {link}

      """,
  }
}

pub fn completion(account: Str, at: Moment) -> Letter {
  Letter {
    subject: "Your account {account} has been recovered",
    text: """
      A recovery of your account, {account}, was completed at
      {in_utc(at)}. A new token was issued, and the old one has ended.

      If this was you, there's nothing to do. If it wasn't, call the help desk
      now.

      """,
  }
}

fn describe(item: Evidence) -> Text {
  match item.source {
    :code(_) => "{item.proof.name}, by one of your backup codes"
    :witness(:colleague(name, _)) => "{item.proof.name}, confirmed by your colleague {name}"
    :witness(:desk(name)) => "{item.proof.name}, confirmed by {name} at the help desk"
  }
}

fn describe_wait(state: State, recovery: Recovery, until: Moment, now: Moment) -> Text {
  seconds = if recovery.stage is :waiting(_) {
    recovery.wait_seconds else state.policy.wait_seconds
  } else {
    (until - now).seconds()
  }

  if now < until {
    "The wait is {in_words(seconds)}, and ends at {in_utc(until)}.\nAfter that, they can take over the account."
  } else {
    "The wait was {in_words(seconds)}, and ended at {in_utc(until)}.\nThey can now take over the account at any moment."
  }
}

fn in_words(seconds: Int) -> Text {
  [
    (seconds / 86_400, "day"),
    (seconds / 3600 % 24, "hour"),
    (seconds / 60 % 60, "minute"),
    (seconds % 60, "second"),
  ]
    .filter(((count, _)) => count > 0)
    .map(((count, unit)) => count.with_noun(unit, "{unit}s"))
    .join(", ")
}

expect in_words(2) == "2 seconds" and in_words(3600) == "1 hour"
expect in_words(90 * 86_400 - 1) == "89 days, 23 hours, 59 minutes, 59 seconds"

fn in_utc(moment: Moment) -> Text {
  (date, rest) = time.format(moment).cut('T')
  "{date} {(rest else panic("a time has a T")).first_bytes(8)} UTC"
}

expect in_utc(Moment.from_ms(61_500)) == "1970-01-01 00:01:01 UTC"
