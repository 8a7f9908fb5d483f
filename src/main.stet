// The command line. README.md describes each command.
import cli
import error
import io
import json
import system
import ./cells { Percent, Policy }
import ./checks { Outcome }
import ./flows
import ./grouped_trades { GroupedTrades }
import ./inventions
import ./orders { Order }
import ./panels
import ./plans { Plan }
import ./questions { Question }
import ./releases
import ./reports { Entry }
import ./simplex
import ./solvers { Programs, Solvers }
import ./tables { Group }
import ./trades

// A file is only written by way of the function whose claims say what's in it. That doesn't
// cover what a solver does, since it's another program.
claim never uses files except [files.read, releases.reserve_folder, releases.save, solvers.run]

// No tables are made if half of the groups have linked columns.
claim before tables.make_groups(grouped) { GroupedTrades.refuse_common_links(grouped) returned _ }

// A solver is only reached by way of the function whose claims say what it's asked.
claim never uses Solvers.ask except [panels.Panel.get_answer]

// Prepares trade tables for release, hiding every figure that would give a company away.
type Command =
  // make tables from a CSV of trades, and save those that pass
  | release(trades: cli.File, Release)
  | invent(inventions.Options)  // print a CSV of invented trades
  | solve                       // be a solver: read a question, and print the answer

data Release {
  tables: TableNames,          // a table to make, such as product,partner. Repeat it for more
  each_columns: List<Text>,    // make separate tables for each label in this column
  out: cli.File,               // a new or empty folder for the tables
  dominance: Percent = 70,     // the share at which one company dominates a figure
  margin: Percent = 15,        // how far each way such a figure has to stay in doubt
  insiders: Bool,              // also keep figures from companies that know their own trades
  largest_first: Bool,         // list rows by total, largest first, going only by what's printed
  solvers: List<cli.Setting>,  // a solver to use. Repeat it for spares, which are tried in order
  jobs: JobCount = 4,          // how many solvers may run at once
  timeout: Duration = 30s,     // how long a solver gets for one question
  deadline: Duration = 10m,    // how long after the start to give up on tables that haven't passed
}

type TableNames = List<Text> where it.size > 0
type JobCount = u32 where it >= 1

Command is cli.Cli

Release is cli.Cli {
  tables as "--table ROWS,COLUMNS"
  each_columns as "--each COLUMN"
  out as "--out FOLDER"
  dominance as "--dominance PERCENT"
  margin as "--margin PERCENT"
  solvers as "--solver PROGRAM"
  jobs as "-j --jobs"
}

fn release(trades_file: Path, options: Release) -> u8 {
  deadline = Clock.monotonic() + options.deadline
  groups = read_groups(trades_file, options)
  folder = options.out.path()
  _lock = releases.reserve_folder(folder)

  programs = Programs { named: options.solvers }
  limits = panels.Limits {
    jobs: options.jobs,
    solver_count: programs.count(),
    timeout: options.timeout,
    deadline,
  }

  order: Order = if options.largest_first { :largest_first } else { :by_label }
  entries = with Solvers = programs {
    checks
      .check_groups(groups, limits, (group, outcome) => publish(folder, group, outcome, order))
      .flat_map(group_entries => group_entries)
  }

  io.write_stdout(reports.to_text(entries)) catch e {
    return io.report(3, "hide-cells: the report was lost: {e}")
  }

  reports.exit_code(entries)
}

fn read_groups(trades_file: Path, options: Release) -> List<Group> {
  plan = Plan.new(options.tables, options.each_columns)
  all_trades = trades.read(io.read_text(trades_file), plan.columns)
  policy = Policy {
    dominance: options.dominance,
    margin: options.margin,
    insiders: options.insiders,
  }

  grouped = GroupedTrades.new(all_trades, plan, policy)
  grouped.refuse_common_links()
  tables.make_groups(grouped)
}

// A table that can't be saved doesn't stop the others, since a reader of fewer tables knows less.
fn publish(folder: Path, group: Group, outcome: Outcome, order: Order) -> List<Entry> {
  List.filled_by(group.tables.size, index => {
    table = group.tables[index]
    file_name = releases.file_name(table)
    match outcome {
      :withheld(reason) => Entry { status: :withheld, file_name, detail: reason.message() }
      :passed(approved) => {
        releases.save(folder, approved, index, order) catch e {
          return Entry { status: :unsaved, file_name, detail: "{e.reason}" }
        }

        Entry { status: :released, file_name, detail: reports.hidden_counts(approved, table) }
      }
    }
  })
}

fn invent(options: inventions.Options) -> u8 {
  io.with_stdout(add => inventions.write(options, add))
  0
}

fn solve() -> u8 {
  question = json.decode<Question>(io.read_stdin())
  answer = flows.solve(question)
    else simplex.solve(question)
    else fail error.other("the equations have no solution")
  io.write_stdout("{json.encode(answer)}\n")
  0
}

fn main() -> u8 {
  command = cli.read<Command>("hide-cells") catch e { return cli.report(e) }
  {
    match command {
      :release(trades_file, options) => release(trades_file.path(), options)
      :invent(options) => invent(options)
      :solve => solve()
    }
  } catch e {
    io.report(2, "hide-cells: {system.unquoted_line("{e}")}")
  }
}
