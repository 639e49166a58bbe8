// routes TABLE
//
// Supervises the routes in TABLE.
import cli
import io
import ./layout

// Sets routes through a junction.
data Options {
  table: cli.File,  // the route table
}

Options is cli.Cli { table as "TABLE" }

fn main() -> u8 {
  options = cli.read<Options>("routes") catch e { return cli.report(e) }
  text = io.read_text(options.table.path()) catch e { return io.report(2, "routes: {e}") }
  junction = layout.parse(text) catch e {
    return io.report(2, "routes: {options.table}: line {e.line_number}: {e.mistake.message}")
  }

  if junction.routes.is_empty() { return io.report(2, "routes: {options.table} has no routes") }
  0
}
