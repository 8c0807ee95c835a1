// Notices that are lost or changed between a crash and the next command.
import io
import server/scenarios { CommandResult, power_loss, remove_file, run_command }
import /src/helpers { by_hand, collect, files_in, payrun }
import ./january {
  check_agreement, january_notices, pay_january, recovered, release_without_finish,
  stage_without_release, with_books,
}

// What may be done to January's staged notices between a crash and the next command.
type Damage = one_deleted | all_deleted | folder_deleted | edited | not_text | not_file | stray

fn damage_notices(damage: Damage) {
  staged: Path = "books/notices/.run-000001.staged"
  acme: Path = "{staged}/000001-0001-acme.txt"
  by_hand(() => match damage {
    :one_deleted => io.remove(acme)
    :all_deleted => io.remove_tree(staged)
    :folder_deleted => io.remove_tree("books/notices")
    :edited => io.save(acme, january_notices[0].replace("120.05", "920.05"))
    :not_text => io.save(acme, [0xff])
    :not_file => {
      io.remove(acme)
      io.make_folders(acme)
    }
    :stray => io.save("{staged}/000001-0003-cog.txt", "Amount paid 5.00\n")
  })
}

test "a staged run's notices are mended before its file is released" with scenarios {
  with_books(() => {
    stage_without_release()
    damage_notices(each(Damage.all))
    expect payrun(pay_january) == "released run-000001: 120.05 in 1 payment, 2 notices\n"
    collected = collect()
    expect collected.size == 1
    check_agreement(collected)
  })
}

test "whatever fails, a run whose notices were deleted is released with them" with scenarios {
  set_time_limit(120s)
  with_books(() => {
    stage_without_release()
    damage_notices(:folder_deleted)
    simulate(() => _ = run_command("books {pay_january}"))

    // The power fails only after this, so it can't rely on what the first left unsynced.
    expect run_command("books {pay_january}").exit_code == 0
    power_loss()
    collected = collect()
    expect collected.size == 1
    check_agreement(collected)
  })
}

test "a released run's notices are mended before they appear" with scenarios {
  with_books(() => {
    release_without_finish()
    collected = collect()
    damage_notices(each(Damage.all))
    expect run_command("books status")
      == CommandResult { stdout: "run-000001 2027-01-07 released, 120.05\n", stderr: recovered }
    check_agreement(collected)
  })
}

test "whatever fails, a released run gets back its deleted notices" with scenarios {
  set_time_limit(120s)
  with_books(() => {
    release_without_finish()
    collected = collect()
    damage_notices(:folder_deleted)
    simulate(() => _ = run_command("books status"))

    expect run_command("books status").exit_code == 0
    power_loss()
    check_agreement(collected)
  })
}

test "notices that have appeared aren't written again" with scenarios {
  with_books(() => {
    release_without_finish()
    by_hand(() => io.rename("books/notices/.run-000001.staged", "books/notices/run-000001"))
    remove_file("books/notices/run-000001/000001-0001-acme.txt")  // It's been sent.
    expect run_command("books status").stderr == recovered
    expect files_in("notices") == ["books/notices/run-000001/000001-0002-bolt.txt"]
  })
}

test "an empty folder isn't taken for the notices" with scenarios {
  with_books(() => {
    release_without_finish()
    damage_notices(:one_deleted)
    by_hand(() => io.make_folders("books/notices/run-000001"))
    check_agreement(collect())
  })
}
