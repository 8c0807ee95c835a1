// Draws a long history of commands, crashes and collections, and audits all that comes of it.

import io
import random
import server/scenarios {
  power_loss, read_file, remove_file, run_command, set_disk_fault, write_file,
}
import ./audit { Id, Kind, Money }
import /src/helpers { by_hand, collect, files_in, header, interrupt, payrun }
import /src/main { with_empty_books }

// There are few of these, so they're often added again, copied and corrected. A copy is the same
// invoice with its number typed another way.
data Entry { kind: Kind, supplier: Text, serial: Int, is_copy: Bool = false }

fn Entry.id(self) -> Id {
  Id {
    kind: @kind,
    supplier: @supplier,
    number: if @is_copy { "n0{@serial}" } else { "N-{@serial}" },
  }
}

// Credits are larger, so that one often outlasts a run. No two suppliers share an amount.
fn Entry.amount(self) -> Money {
  Money.units(@serial * (if @kind is :credit { 4_001 } else { 1_007 }) + @supplier.size)
}

const last_day = 3

fn january(day: Int) -> Text { "2027-01-{day.zero_pad(2)}" }

fn Entry.due(self) -> Text { january(1 + @serial % last_day) }

fn Entry.row(self) -> Text {
  "{@kind.name},{@supplier},{@id().number},2026-12-01,{@due()},{@amount()}\n"
}

type Command =
  | add(List<Entry>)
  | approve(Entry)
  | reject(Entry)
  | remove(Entry)
  | pay(day: Int)
  | cancel
  | status

// A kill comes just before that file operation, and the disk fails after that many syncs.
type Fault = kill(operation: Int) | kill_and_power_loss(operation: Int) | disk_error(syncs: Int)

type Step =
  | run(Command, Fault?)
  | clear(day: Int)
  | collect
  | lose_staged_notice
  | power_loss
  | audit

fn draw_entry(edit rng: random.Rng) -> Entry {
  supplier: Text = if rng.chance(0.5) { "Acme" } else { "Bolton" }
  if rng.chance(0.2) {
    return Entry { kind: :credit, supplier, serial: rng.between(1, 4) }
  }

  Entry { kind: :invoice, supplier, serial: rng.between(1, 12), is_copy: rng.chance(0.2) }
}

// A correction names something that was drawn before, or it would nearly always be refused.
fn draw_command(edit rng: random.Rng, edit drawn: List<Entry>) -> Command {
  earlier = rng.choice(drawn.last_items(6)) else draw_entry(edit rng)
  match rng.below(16) {
    0..=4 => {
      entries = List.filled_by(rng.between(1, 4), _ => draw_entry(edit rng))
      drawn.extend(entries)
      :add(entries)
    }
    5 => :approve(Entry { ..earlier, kind: :invoice })
    6 => :reject(Entry { ..earlier, kind: :invoice })
    7 => :remove(earlier)
    8 => :cancel
    9 => :status
    else => :pay(rng.between(1, last_day))
  }
}

fn draw_fault(edit rng: random.Rng, command: Command) -> Fault? {
  if not rng.chance(if command is :pay(_) { 0.7 } else { 0.2 }) { return none }

  // A new run has an intent from about its 60th file operation, or its 10th sync, to its 90th.
  is_aimed = command is :pay(_) and rng.chance(0.6)
  operation = if is_aimed { rng.between(58, 80) } else { rng.between(1, 100) }
  match rng.below(3) {
    0 => :kill(operation)
    1 => :kill_and_power_loss(operation)
    else => :disk_error(operation / 6)
  }
}

fn draw_step(edit rng: random.Rng, edit drawn: List<Entry>) -> Step {
  match rng.below(17) {
    0..=1 => :collect
    2..=3 => :lose_staged_notice
    4 => :power_loss
    5 => :audit
    6 => :clear(rng.between(1, last_day + 1))
    else => {
      command = draw_command(edit rng, edit drawn)
      :run(command, draw_fault(edit rng, command))
    }
  }
}

fn Command.arguments(self) -> Text {
  match self {
    :add(_) => "add rows.csv"
    :approve(entry) => "approve {entry.supplier} {entry.id().number}"
    :reject(entry) => "reject {entry.supplier} {entry.id().number}"
    :remove(entry) => {
      "remove {entry.supplier} {entry.id().number}"
        + if entry.kind is :credit { " --credit" } else { "" }
    }
    :pay(day) => "pay --date {january(day)}"
    :cancel => "cancel"
    :status => "status"
  }
}

// Returns true if it's known to have succeeded. With no fault, there has to be a reason if it
// didn't.
fn Command.run(self, fault: Fault?) -> Bool {
  if self is :add(entries) {
    write_file("rows.csv", header + entries.map(entry => entry.row()).join(""))
  }

  match fault {
    none => {
      ran = run_command("books {@arguments()}")
      reasons: List<Text> = match self {
        :pay(_) | :status => []
        :add(_) => ["is staged"]
        :cancel => ["no run is staged"]
        :approve(_) | :reject(_) | :remove(_) => ["is staged", "no such", "has been"]
      }

      expect ran.exit_code == 0
        or (ran.exit_code == 1 and reasons.any(reason => ran.stderr.contains(reason)))
      ran.exit_code == 0
    }
    some(:kill(operation) | :kill_and_power_loss(operation)) => {
      _ = interrupt(@arguments(), operation, process => process.signal(:kill))
      if fault is some(:kill_and_power_loss(_)) { power_loss() }
      false
    }
    some(:disk_error(syncs)) => {
      set_disk_fault(:error_after(syncs), optional: true)
      ran = run_command("books {@arguments()}")
      set_disk_fault(:ok)
      expect ran.exit_code <= 1
      ran.exit_code == 0
    }
  }
}

// What the team and the collector know, whatever the interrupted commands did or didn't do.
type Witness {
  files: List<Text> = [],
  entries: Map<Id, Entry> = Map(),  // All that they've tried to add.
  kept: Map<Id, Int> = Map(),       // What's surely in the books, and how many runs came before it.
  approved: Set<Id> = Set(),        // What may have been approved.
  rejected: Set<Id> = Set(),        // What's surely rejected.
  cleared: Set<Id> = Set(),
}

fn Witness.note(edit self, command: Command, succeeded: Bool) {
  match command {
    :add(entries) => for entry in entries {
      @entries[entry.id()] = entry
      if succeeded { _ = @kept.get_or_insert(entry.id(), runs_with_notices()) }
    }
    :approve(entry) => {
      @approved.add(entry.id())
      _ = @rejected.swap_remove(entry.id())
    }
    :reject(entry) => if succeeded { @rejected.add(entry.id()) }
    :remove(entry) => {
      _ = @kept.swap_remove(entry.id())
      _ = @rejected.swap_remove(entry.id())
    }
    :pay(_) | :cancel | :status => {}
  }
}

// This has no faults, so that the notices show just what it takes out.
fn Witness.clear(edit self, day: Int) {
  ran = run_command("books clear {january(day)}")
  if ran.exit_code == 1 and ran.stderr.contains("is staged") { return }
  expect ran.exit_code == 0

  var taken = Map<Id, Money>()
  for notice in audit.read_notices() {
    for id, part in notice.parts {
      taken.get_or_insert(id, 0) += part.abs()

      // Every credit is from December.
      if taken[id] == @entries[id].amount() and (id.kind is :credit or notice.date < january(day)) {
        @cleared.add(id)
      }
    }
  }
}

fn runs_with_notices() -> Int {
  Set.of(
    files_in("notices")
      .filter_map(path => path.split('/').get(2))
      .filter(name => name.starts_with("run-"))
  ).size
}

// Audits the books, and checks the rules that depend on what was asked for.
fn Witness.check(edit self) {
  @files += collect()
  var taken = Map<Id, Money>()
  for notice in audit.audit(@files, @cleared) {
    for id, part in notice.parts {
      entry = @entries[id]
      taken.get_or_insert(id, 0) += part.abs()
      expect taken[id] <= entry.amount()  // Rules 1 and 2
      if id.kind is :credit { continue }

      // Rule 5
      expect entry.due() <= notice.date and not @rejected.has(id)
      twin = Entry { ..entry, is_copy: not entry.is_copy }.id()
      expect not taken.has(twin) or @approved.has(id) or @approved.has(twin)
    }

    // Rule 3: a supplier is paid only once all their credit has been used.
    for id, runs_before in @kept {
      if notice.paid > 0
          and id.kind is :credit
          and id.supplier == notice.supplier
          and runs_before < notice.run {
        expect taken.get(id) == @entries[id].amount()
      }
    }
  }
}

fn Witness.take_step(edit self, step: Step) {
  match step {
    :run(command, fault) => @note(command, command.run(fault))
    :clear(day) => @clear(day)
    :collect => @files += collect()
    :lose_staged_notice => if files_in("notices").first_where(path => path.contains("/."))
        is some(path) {
      remove_file(path)
    }
    :power_loss => power_loss()
    :audit => @check()
  }
}

const steps_per_history = 80

// How far a history got: its files, the entries that it cleared, and the steps that it took with a
// run staged or half finished.
data Reach { files: Int = 0, cleared: Int = 0, staged: Int = 0, unfinished: Int = 0 }

// Takes empty books through the history that `seed` stands for, and then pays all that's left.
fn check_history(seed: Int) -> Reach {
  var rng = random.new(seed), drawn = List<Entry>(), witness = Witness {}, reach = Reach {}
  for _ in 0..steps_per_history {
    witness.take_step(draw_step(edit rng, edit drawn))
    if read_file("books/intent.json") is none { continue }
    if files_in("outbox").any(path => path.ends_with(".staged")) {
      reach.staged += 1
    } else {
      reach.unfinished += 1
    }
  }

  witness.take_step(:run(:pay(last_day), none))
  witness.check()

  // Nothing was lost, and nothing is left unpaid without a reason.
  (invoices, credits) = (payrun("invoices"), payrun("credits"))
  for id, _ in witness.kept {
    listed = if id.kind is :invoice { invoices } else { credits }
    expect listed.contains("\n{id.supplier},{id.number},") != witness.cleared.has(id)
  }

  expect not invoices.contains(",open,")
  Reach { ..reach, files: witness.files.size, cleared: witness.cleared.size }
}

test "the rules hold through a whole history of commands and crashes" (seed: Int) with scenarios {
  set_time_limit(120s)
  with_empty_books(() => _ = check_history(seed))
}

// If a change moves a run's steps away from where the faults are aimed, this notices.
test "the drawn histories have many runs, and crashes in the middle of them" with scenarios {
  set_time_limit(120s)
  with_empty_books(() => {
    var all = List<Reach>()
    for seed in 0..8 {
      all.push(check_history(seed))
      by_hand(() => io.remove_tree("books"))
      _ = payrun("init")
    }

    expect all.sum(reach => reach.files) >= 24 and all.sum(reach => reach.cleared) >= 24
    expect all.sum(reach => reach.staged) >= 16 and all.sum(reach => reach.unfinished) >= 8
  })
}
