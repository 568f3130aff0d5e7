// The mail for a series of passes with --history.
import server/scenarios { checkpoint, run_command, set_disk_fault, set_peer, write_file }
import ../frame { Frame }
import ../letter { Letter }
import ../samples {
  beacon_at, boot, file_of, letters_of, mail_alone, nominal, payload, safe, subjects_of,
}
import ./machine { at, inbox, on_machine, send_command, send_pass, silent_pass }

test "a long stay has one alert, even if the relay was down when it began" with scenarios {
  on_machine(silent_pass, () => {
    write_file("north.cap", file_of([at(0, 1, nominal), at(10, 2, safe, 0x01)]))
    command = send_command("north.cap", "--history past")
    set_peer("smtp", :down)
    expect run_command(command).exit_code == 1

    set_peer("smtp", :ok)
    second = send_pass([at(5700, 571, safe, 0x01), at(5710, 572, safe, 0x05)])
    expect subjects_of(second.ann) == [
      "SAFE MODE entered at 2027-01-07T00:00:10Z",
      "Pass digest 2027-01-07T01:35:00Z: 0 safe-mode entries, still safe since 2027-01-07T00:00:10Z",
    ]
    expect second.ann[0].body.contains(
      "Mode before:     nominal\nFlags set:       low battery (0x01)\n"
    )
    expect second.ann[1].body.ends_with("""
      Mode history
        2027-01-07T01:35:00Z to 2027-01-07T01:35:10Z  safe

      Before this pass
        Last heard  2027-01-07T00:00:10Z, safe since 2027-01-07T00:00:10Z
        New flags   too cold (0x04)

      """)

    third = send_pass([at(11_400, 1141, nominal)], "--history past --to bo@example.com")
    expect third.printed == [
      "SAFE MODE entered at 2027-01-07T00:00:10Z",
      "Pass digest 2027-01-07T03:10:00Z: 0 safe-mode entries, recovered to nominal",
    ]
    expect subjects_of(third.ann) == third.printed[1..]
    expect third.bo == [second.ann[0], third.ann[0]]
    expect third.ann[0].body.ends_with("""
      Before this pass
        Last heard  2027-01-07T01:35:10Z, safe since 2027-01-07T00:00:10Z
        New flags   none (0x00)

      """)
  })
}

test "files that come late repeat no alert, and lose none" with scenarios {
  on_machine(silent_pass, () => {
    runs: List<List<Frame>> = [
      [at(20, 3, safe), at(30, 4, safe), at(60, 7, safe)],
      [at(0, 1, nominal), at(10, 2, safe), at(20, 3, safe)],
      [at(40, 5, nominal)],
    ]
    first = send_pass(runs[0]).ann
    expect first == letters_of(mail_alone(runs[0]))
    expect first[0].subject == "SAFE MODE already entered by 2027-01-07T00:00:20Z"

    second = send_pass(runs[1]).ann
    expect second == letters_of(mail_alone(runs[1]))[1..]
    expect second[0].subject
      == "Pass digest 2027-01-07T00:00:00Z: 1 safe-mode entry, last mode safe"

    third = send_pass(runs[2]).ann
    expect subjects_of(third) == [
      "SAFE MODE entered at 2027-01-07T00:01:00Z",
      "Pass digest 2027-01-07T00:00:40Z: 0 safe-mode entries, recovered to nominal",
    ]
    expect third[0].body.contains("Mode before:     nominal\n")
    expect third[1].body.contains(
      "Last heard  2027-01-07T00:00:30Z, safe since 2027-01-07T00:00:10Z\n"
    )

    for frames in runs { expect send_pass(frames).ann == [] }
  })
}

fn mail_after_payload(next: Frame) -> List<Letter> {
  _ = send_pass([at(0, 1, payload)])
  mails = send_pass([next]).ann
  expect mails.size == 2 and mails[1].subject.ends_with("1 safe-mode entry, last mode safe")
  mails
}

test "an entry up to a day after the last pass says what was last heard" with scenarios {
  on_machine(silent_pass, () => {
    mails = mail_after_payload(at(86_400, 2, safe))
    expect mails[0].subject == "SAFE MODE already entered by 2027-01-08T00:00:00Z"
    expect mails[0].body.contains("Mode before:     payload, last heard at 2027-01-07T00:00:00Z\n")
    expect mails[1].body.contains("Last heard  2027-01-07T00:00:00Z, payload\n")
    expect send_pass([at(86_400, 2, safe)], "").ann == []
  })
}

test "an entry that isn't joined to the last pass gets the usual mail" with scenarios {
  next = each(at(86_401, 2, safe), at(86_400, 1, safe))
  on_machine(silent_pass, () => {
    expect mail_after_payload(next) == letters_of(mail_alone([next]))
  })
}

test "an entry up to an hour after the last pass has its mode before" with scenarios {
  on_machine(silent_pass, () => {
    mails = mail_after_payload(at(3600, 1, safe))
    expect mails[0].subject == "SAFE MODE entered at 2027-01-07T01:00:00Z"
    expect mails[0].body.contains("Mode before:     payload\n")
  })
}

test "a reset between two passes in safe mode makes them two stays" with scenarios {
  on_machine(silent_pass, () => {
    first = send_pass([at(0, 1, safe)])
    expect first.ann == letters_of(mail_alone([at(0, 1, safe)]))

    after_reset = [beacon_at(0, 0, boot), beacon_at(10, 1, nominal)]
    expect send_pass(after_reset).ann == letters_of(mail_alone(after_reset))

    third = send_pass([at(11_400, 600, safe)])
    expect third.ann == letters_of(mail_alone([at(11_400, 600, safe)]))
    expect third.ann[0].subject == "SAFE MODE already entered by 2027-01-07T03:10:00Z"
    expect third.printed == first.printed[..1] + subjects_of(third.ann)
  })
}

type Trouble = no_trouble | relay_down | disk_full | reset_before
data Attempt { hears: [Bool; 8], includes_bo: Bool, trouble: Trouble }
type Attempts = List<Attempt> where it.size <= 5

test "whoever gets a digest has an alert for every stay that its pass heard" (
  is_safe: [Bool; 8],
  attempts: Attempts,
) with scenarios {
  sent = List.filled_by(8, i => at(u32(i * 2000), i, if is_safe[i] { safe } else { nominal }))
  on_machine(silent_pass, () => {
    (start, unplaced) = (checkpoint(), [beacon_at(0, 0, boot)])
    var recorded = List<Frame>()
    write_file("sent-mail.log", "")
    for attempt in attempts {
      if attempt.trouble is :reset_before { _ = send_pass(unplaced) }
      own = sent.filter(next => attempt.hears[next.counter])
      write_file("north.cap", file_of(own))
      more = if attempt.includes_bo { "--to bo@example.com" } else { "" }
      (command, since) = (send_command("north.cap", "--history past {more}"), checkpoint())
      set_peer("smtp", if attempt.trouble is :relay_down { :down } else { :ok }, optional: true)
      set_disk_fault(if attempt.trouble is :disk_full { :full } else { :ok }, optional: true)
      expect run_command(command).exit_code != 2
      set_peer("smtp", :ok)
      set_disk_fault(:ok)

      recoveries = (recorded + own).filter(next => next.mode != safe)
      if attempt.trouble is not :disk_full { recorded.extend(own) }
      for name in ["ann", "bo"] {
        latest = inbox(since, name)
        digest_at = latest.find_where(subject => subject.starts_with("Pass digest")) else continue
        expect digest_at == latest.size - 1

        subjects = inbox(start, name)
        for heard in own.filter(next => next.mode == safe) {
          expect sent.any(reported => {
            subjects.any(subject => is_alert_for(subject, reported))
              and not recoveries.any(other => min(reported, heard) < other < max(reported, heard))
          })
        }
      }
    }
  })
}

fn is_alert_for(subject: Str, reported: Frame) -> Bool {
  subject.starts_with("SAFE MODE") and subject.ends_with(frame.time_text(reported.time))
}
