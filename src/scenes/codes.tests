// Backup codes, and the failed attempts and lockouts that wrong ones and denials bring.
import tasks
import server/scenarios { checkpoint, move_clock, power_loss, start }
import /src/main { kill_and_restart }
import ./support/inbox { a }
import ./support/offices { in_office }
import ./support/policies { five_proof_policy }
import ./support/requests { clerk, print_codes, refusal, start_recovery }

with scenarios

test "a backup code works once, however it's typed, and is never stored or logged" {
  in_office(policy: five_proof_policy, office => {
    since = checkpoint()
    sheet = print_codes()
    (first, second) = (start_recovery(), start_recovery())
    expect first.view().text_at("next.name") == "code"
    expect first.give_code(sheet[0].lower_ascii().replace("-", " ")).int_at("strength") == 60

    // A proof that has passed doesn't use up another code.
    expect refusal(first.give_code(sheet[1])) == "409 passed"
    expect office.ann.get("/me").int_at("codes_left") == 9

    power_loss()
    start([])
    expect refusal(second.give_code(sheet[0])) == "422 wrong_code"
    expect second.give_code(sheet[1]).int_at("strength") == 60
    expect scenarios.count_writes_containing(sheet[1]) == 0 and not since.was_logged(sheet[1])
  })
}

test "a right code passes with whatever spaces or dashes it was pasted with, and a wrong one doesn't" {
  in_office(contacts: [a], office => {
    sheet = office.sheet
    for pasted in [
      "{sheet[0]}\n",
      "\t{sheet[1].lower_ascii()}",
      sheet[2].replace("-", "\u{2013}"),
      sheet[3].replace("-", "\u{a0}"),
      sheet[4].replace("-", "\u{2010}"),
    ] {
      given = start_recovery().give_code(pasted)
      expect given.status() == 200 and given.int_at("proofs.0.failures") == 0
    }

    expect office.ann.get("/me").int_at("codes_left") == 5
    sixth = start_recovery()
    for wrong in [sheet[0], "{sheet[5]}A", "\u{2013}"] {
      expect sixth.give_code(wrong).status() == 422
    }
  })
}

test "a code doesn't work for another account, for another proof, or after a new sheet" {
  in_office(policy: five_proof_policy, _ => {
    (replaced, sheet, bos) = (print_codes(), print_codes(), print_codes("bo"))
    mine = start_recovery()
    expect mine.give_code(replaced[0]).status() == 422 and mine.give_code(bos[0]).status() == 422
    expect refusal(mine.give_code(sheet[0], "visit")) == "400 wrong_method"
  })
}

test "each code on a sheet works, and then the proof isn't requested" {
  in_office(policy: five_proof_policy, office => {
    for code in office.sheet { expect start_recovery().give_code(code).status() == 200 }
    expect start_recovery().view().text_at("next.name") == "call"
  })
}

test "whatever fails, a code that three claimants send at once is spent on at most one" {
  in_office(policy: five_proof_policy, office => {
    code = office.sheet[0]
    claimants = [start_recovery(), start_recovery(), start_recovery()]
    replies = simulate(() => tasks.map_index(3, i => claimants[i].give_code(code)))
    for i, reply in replies {
      if reply.end is :status(200) { expect claimants[i].view().int_at("strength") == 60 }
    }

    winners = claimants.count(each => each.view().int_at("strength") > 0)
    expect winners <= 1 and office.ann.get("/me").int_at("codes_left") == 10 - winners
  })
}

test "starting over or restarting the server doesn't reset failed attempts or a lockout" {
  in_office(policy: five_proof_policy, office => {
    for _ in 0..3 { expect start_recovery().give_code("wrong").status() == 422 }
    kill_and_restart()

    mine = start_recovery()
    expect mine.view().int_at("proofs.0.failures") == 3
    expect mine.view().is_time_near("proofs.0.locked_until", 1h)
    expect mine.view().text_at("next.name") == "call"
    move_clock(59m)
    expect refusal(mine.give_code(office.sheet[0])) == "423 locked"

    // After a lockout there's one try, and not three more.
    move_clock(1m)
    expect mine.give_code("wrong").status() == 422
    expect refusal(mine.give_code(office.sheet[0])) == "423 locked"
    move_clock(1h)
    expect mine.give_code(office.sheet[0]).int_at("proofs.0.failures") == 4
  })
}

test "guesses that are sent at once get no more tries" {
  in_office(policy: five_proof_policy, _ => {
    claimants = List.filled_by(5, _ => start_recovery())
    statuses =
      simulate(only: [], () => tasks.map_index(5, i => claimants[i].give_code("wrong").status()))
    expect statuses.sorted() == [422, 422, 422, 423, 423]
  })
}

test "whatever fails, a guess that's answered as wrong has been counted" {
  in_office(policy: five_proof_policy, _ => {
    mine = start_recovery()
    replies = simulate(() => tasks.map_index(2, _ => mine.give_code("wrong")))
    answered = replies.count(reply => reply.end is :status(422))
    expect mine.view().int_at("proofs.0.failures") >= answered
  })
}

test "denials lock every proof by a colleague, and no others" {
  in_office(policy: five_proof_policy, office => {
    for _ in 0..3 {
      expect start_recovery().vouch(office.bo, "video", confirmed: false).status() == 204
    }

    mine = start_recovery()
    expect refusal(mine.vouch(office.cy, "vouch")) == "423 locked"
    expect mine.desk_check(clerk("dee"), "visit").status() == 204
  })
}
