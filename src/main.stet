// tieup [--data FOLDER] COMMAND
//
// Exits with 1 if the rules refuse the command, 2 for a wrong command line, and 3 if the ledger
// couldn't be used or the output was lost.
import cli
import io
import system
import clerk/commands
import clerk/options { Options }
import clerk/wording
import server/wal
import store/journal
import store/ledgers { Ledger }
import store/tally

// No event, correction or merge is acknowledged until the store has said that it's on disk.
claim before wording.event_acknowledgment(_, _, _) {
  any journal.commit(_, saved) returned _ { saved is :entry(_) }
}

claim before wording.amendment_acknowledgment(_, _) {
  any journal.commit(_, saved) returned _ { saved is :correction(_) | :merge(_) }
}

// A ledger only changes by a replay or a commit, which the proof of replay covers.
claim never uses Ledger.apply except [journal.replay, journal.commit]
claim never uses Ledger.corrected except [journal.replay, journal.commit]
claim never uses Ledger.merged except [journal.replay, journal.commit]
claim never uses wal.BlockingLog.append except [journal.create, journal.commit]

// Every event, correction and merge comes through the function that asks for --force.
claim never uses journal.commit except [commands.submit]

// The log isn't opened, and so isn't recovered, until it has passed the check for lost records.
claim before wal.open_blocking(_, _, _) { journal.check_files_against_tally returned _ }

// The journal is only ever added to. A checkpoint or a removal would break this.
claim never uses files except [
  files.read,
  io.File.lock,
  io.lock,
  io.make_folders,
  io.sync,
  journal.count_with_stand_in,
  tally.save,
  wal.open_blocking,
  wal.BlockingLog.append,
]

fn report(exit_code: u8, message: Str) -> u8 {
  io.report(exit_code, "tieup: {system.unquoted_line(message)}")
}

// A Path that ends in /. can't take the slash that a folder's lock adds. In a Setting, a slash
// after the dot drops it.
fn folder_named(given: cli.File) -> Path {
  if given.text().ends_with("/.") { "{given.setting()}/" } else { given.path() }
}

fn main() -> u8 {
  given = cli.read<Options>("tieup", reject_repeats: true) catch e { return cli.report(e) }
  folder: Path = if given.data is some(data) { folder_named(data) } else { "data" }
  output = commands.run(folder, given.command) catch failure {
    return match failure {
      :refused(message) => report(1, message)
      :broken(message) => report(3, message)
    }
  }

  io.write_stdout(output) catch e { return report(3, wording.describe_lost_output(e)) }

  0
}
