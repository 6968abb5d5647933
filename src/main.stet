// tieup [--data FOLDER] COMMAND
//
// Exits with 1 if the rules refuse the command, 2 for a wrong command line, and 3 if the ledger
// couldn't be used or the output was lost.
import cli
import io
import system
import clerk/commands
import clerk/options { Options }

fn report(exit_code: u8, message: Str) -> u8 {
  io.report(exit_code, "tieup: {system.unquoted_line(message)}")
}

fn main() -> u8 {
  given = cli.read<Options>("tieup", reject_repeats: true) catch e { return cli.report(e) }
  folder: Path = given.data?.path() else "data"
  output = commands.run(folder, given.command) catch failure {
    return match failure {
      :refused(message) => report(1, message)
      :broken(message) => report(3, message)
    }
  }

  io.write_stdout(output) catch e {
    return report(3, "the command was carried out, but its output was lost: {e}")
  }

  0
}
