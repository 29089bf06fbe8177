// meshup: upgrades a mesh of rooftop radios over the mesh itself, without stranding any of them.
import cli
import io
import system
import ./mesh { Mesh }
import ./waves

// Upgrades a mesh's radios from the far edges inward.
data Options { command: Command }

type Command =
  | plan(map: cli.File)  // print the order of an upgrade, without contacting any radio

Options is cli.Cli { command as "COMMAND" }

// A reason that the command can't go on, in words for the operator.
data Problem { message: Text }

fn read_map(file: cli.File) -> Mesh {
  mesh.parse(io.read_text(file.path())) catch mesh.MapError(e) {
    fail Problem { message: "in the map, {e.message}" }
  }
}

fn print_plan(map: cli.File) -> u8 {
  town = read_map(map)
  var plan = ""
  for index, wave in waves.rehearse(town) { plan += "wave {index + 1}: {town.name_list(wave)}\n" }
  io.write_stdout(plan)
  0
}

fn run(command: Command) -> u8 {
  match command {
    :plan(map) => print_plan(map)
  }
}

fn main() -> u8 {
  options = cli.read<Options>("meshup") catch e { return cli.report(e) }
  run(options.command) catch e {
    match e {
      Problem(problem) => io.report(2, "meshup: {system.unquoted_line(problem.message)}")
      io.Error(error) => io.report(2, "meshup: {error}")
    }
  }
}
