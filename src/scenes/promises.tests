// The time that a notice gives, which its wait has to keep.
import time
import server/scenarios { becomes_true, move_clock, wait }
import /src/main { kill_and_restart }
import ./support/inbox { a, b, c, link_among, mail_to }
import ./support/offices { in_office, proven }
import ./support/policies { example_policy }
import ./support/relay { Manner, Relay }
import ./support/requests {
  Claimant, clerk, object, print_codes, refusal, set_contacts, set_policy, set_wait, start_recovery,
}

with scenarios, Relay = relay.Mailroom {}

// The end of the wait, as a notice gives it.
fn end_given_in(email: relay.Email) -> Moment {
  (_, some(rest)) =
    email.text.replace("ended at", "ends at").cut_text("ends at ") else panic("it gives no end")
  time.parse("{rest[..10]}T{rest[11..19]}Z") else panic("its end isn't a time")
}

fn Claimant.outlasts_its_notices(self) -> Bool {
  accepted = [a, b, c].flat_map(to => Relay.emails_to(to)).filter(email => email.is_accepted)
  ready_at = @ready_at()
  accepted.all(email => ready_at >= end_given_in(email))
}

test "a notice gives the wait that this recovery gets, whatever the policy now says" {
  in_office(contacts: [a, b], office => {
    _ = proven(office.sheet[0])
    office.await_notices("{a} sent, {b} sent")
    set_wait(60)
    move_clock(29m + 30s)
    second = proven(office.sheet[1])
    expect becomes_true(1m, () => second.status() == "waiting")
    expect mail_to(a)[1].body.contains("The wait is 30 minutes")

    expect second.cancel_as_owner(office.ann).status() == 204
    move_clock(1h)
    expect set_contacts([c]).status() == 200
    office.await_notices("{c} sent")
    expect mail_to(c).size == 1
    expect mail_to(c)[0].body.contains("The wait was 1 hour, and ended at 2027-03-01 10:00:00 UTC")
  })
}

test "a wait that's shortened before the relay has greeted ends no sooner than its notice says" {
  in_office(contacts: [a], relay_kind: :scripted, office => {
    set_wait(259_200)
    Relay.greet_after(3s)
    mine = proven(office.sheet[0])
    wait(1s)
    set_wait(2)
    office.await_notices("{a} sent")
    expect Relay.emails_to(a).size == 1 and mine.outlasts_its_notices()
  })
}

test "a wait that's shortened while the relay has the text keeps its time, and no other does" {
  in_office(contacts: [a], relay_kind: :scripted, office => {
    set_wait(259_200)
    Relay.set(a, Manner { text_delay: 3s })
    mine = proven(office.sheet[0])
    wait(1s)
    email = Relay.emails_to(a)[0]
    expect email.text.contains("The wait is 3 days,")
    set_wait(2)

    wait(7s)
    expect refusal(mine.finish()) == "409 still_waiting" and mine.outlasts_its_notices()
    expect object(link_among(email.text)).status() == 200 and mine.status() == "canceled"

    bos = start_recovery("bo")
    expect bos.give_code(print_codes("bo")[0]).status() == 200
    expect bos.desk_check(clerk("dee"), "visit").status() == 204
    wait(2s)
    expect bos.status() == "ready"
  })
}

test "a notice that the relay turned down doesn't hold up a shorter wait, but a lost answer does" {
  trouble = each(Manner { to_text: "451 4.7.1 Later" }, relay.rejects_as_spam, relay.hangs_up)
  in_office(contacts: [a], relay_kind: :scripted, office => {
    set_wait(259_200)
    Relay.set(a, trouble)
    mine = proven(office.sheet[0])
    wait(10s)
    set_wait(3600)
    wait(20s)
    Relay.set(a, Manner {})
    office.await_notices("{a} sent")

    expect mine.view().is_time_near("ready_at", 1h) == (trouble != relay.hangs_up)
    last = Relay.emails_to(a).last() else panic("a notice was sent")
    expect mine.outlasts_its_notices() and mine.ready_at() - end_given_in(last) < 2s
  })
}

test "a notice that's overtaken by a shorter wait is written again, and doesn't move that wait" {
  in_office(contacts: [a], relay_kind: :scripted, office => {
    set_wait(259_200)
    Relay.greet_after(3s)
    mine = proven(office.sheet[0])
    wait(1s)
    set_wait(3600)
    Relay.greet_after(0s)
    expect set_contacts([a, b]).status() == 200
    office.await_notices("{a} pending, {b} sent")
    ready_at = mine.ready_at()
    expect mine.view().is_time_near("ready_at", 1h)

    office.await_notices("{a} sent, {b} sent")
    expect mine.ready_at() == ready_at
    expect Relay.emails_to(a).size == 1 and Relay.emails_to(a)[0].text.contains("is 1 hour,")
  })
}

test "a notice's time is kept if its contact is removed, or its wait called off, before the answer" {
  is_called_off = each(true, false)
  in_office(contacts: [a], relay_kind: :scripted, office => {
    set_wait(259_200)
    Relay.set(a, Manner { text_delay: 3s })
    mine = proven(office.sheet[0])
    wait(1s)
    Relay.set(a, Manner {})
    if is_called_off { set_policy(example_policy.needing(101)) }

    set_wait(2)
    if not is_called_off { expect set_contacts([]).status() == 200 }
    wait(10s)
    expect refusal(mine.finish()) == "409 still_waiting" and mine.outlasts_its_notices()
  })
}

type Tenths = Int where 0 <= it <= 40
type Ending = accepts | defers | hangs_up
type WaitLength = Int where it is 2 | 3600 | 259_200

data RelayHabit { delay: Tenths, ending: Ending }

fn RelayHabit.apply(self, to: Str) {
  Relay.set(to, Manner {
    text_delay: 100ms * @delay,
    to_text: match @ending {
      :accepts => "250 ok"
      :defers => "451 4.7.1 Try again later"
      :hangs_up => none
    },
  })
}

type Upset =
  | set_wait(WaitLength)
  | set_contacts(has_a: Bool, has_b: Bool)
  | call_off
  | set_clock_back
  | restart
  | greet_after(Tenths)
  | treat_a(RelayHabit)
  | treat_b(RelayHabit)

type Upsets = List<(Tenths, Upset)> where it.size <= 6

test "whatever happens while notices are on their way, no wait ends before one that was accepted says" (
  for_a: RelayHabit,
  for_b: RelayHabit,
  upsets: Upsets,
) {
  set_time_limit(120s)
  in_office(contacts: [a, b], relay_kind: :scripted, office => {
    var seconds = 259_200
    set_wait(seconds)
    for_a.apply(a)
    for_b.apply(b)
    mine = proven(office.sheet[0])

    // In the end, the wait is short and the relay works.
    working = RelayHabit { delay: 0, ending: :accepts }
    ending: Upsets = [(5, :set_wait(2)), (5, :treat_a(working)), (0, :treat_b(working))]
    for (pause, upset) in upsets + ending {
      wait(100ms * pause)
      match upset {
        :set_wait(length) => {
          seconds = length
          set_wait(seconds)
        }
        :set_contacts(has_a, has_b) => expect set_contacts([a, b].filter(to => if to == a {
          has_a
        } else {
          has_b
        })).status() == 200
        :call_off => {
          set_policy(example_policy.needing(101))
          set_wait(seconds)
        }
        :set_clock_back => move_clock(-1h)
        :restart => { kill_and_restart() }
        :greet_after(delay) => Relay.greet_after(100ms * delay)
        :treat_a(habit) => habit.apply(a)
        :treat_b(habit) => habit.apply(b)
      }

      expect mine.status() == "notifying" or mine.outlasts_its_notices()
    }

    move_clock(12h)  // This makes the next tries due, even if the clock was set back.
    expect becomes_true(1m, () => not office.ann.get("/me/recoveries").contains("pending"))
    expect not office.notices().contains("refused")
    expect mine.outlasts_its_notices()
  })
}
