import cli
import ./habits

// Tells waiting colleagues, in turn, when a shared document is free.
type Command =
  | habits  // print the built-in table of naming habits

Command is cli.Cli

fn main() -> u8 {
  command = cli.read<Command>("whenfree") catch e { return cli.report(e) }
  match command {
    :habits => Console.print(habits.built_in_table().trim_end())
  }

  0
}
