// spare: runs a speaker's live command beside an offline stand-in that can take over from it.
import cli
import io
import ./demo

// Runs a live demo beside a stand-in that can take over from it. FOLDER has the demo's demo.json.
type Command =
  | timings(folder: cli.File)  // list the pauses that rehearsals have seen

Command is cli.Cli

fn run(command: Command) -> u8 {
  match command {
    :timings(folder) => {
      Console.print(demo.load(folder.path()).timings_report())
      0
    }
  }
}

fn main() -> u8 {
  command = cli.read<Command>("spare") catch e { return cli.report(e) }
  run(command) catch e { io.report(2, "spare: {e}") }
}
