// The folder for --out, and what's in it after something has gone wrong.
import tasks
import server/scenarios { read_file, run_command, write_file }
import /src/main {
  expected_files, records, refusal, release_all, release_years, saved_tables, with_tool,
  write_two_years,
}

with scenarios

test "a folder that has an earlier table is left as it is" {
  with_tool(() => {
    write_two_years()
    write_file("out/old.csv", "an earlier table\n")
    expect run_command(release_years) == refusal("the folder for --out isn't empty")
    expect read_file("out/old.csv") == "an earlier table\n"
    expect [2024, 2025].all(year => read_file("out/{year}+product+partner.csv") is none)
  })
}

test "of two runs with one folder, only one releases anything" {
  with_tool(() => {
    codes = simulate(only: [], () => tasks.map_index(2, _ => run_command(release_all).exit_code))
    expect codes.sorted() == [0, 2]
    expect saved_tables() == [true, true, true, true]
    expect run_command(release_all) == refusal("the folder for --out isn't empty")
  })
}

test "a table that can't be saved is reported, and doesn't stop the others" {
  with_tool(() => {
    write_file("trades.csv", "{records}\nAcme,{"1".repeat(300)},tea,north,Quay,0")
    result = run_command(release_all)
    expect result.exit_code == 3 and result.stdout.starts_with("unsaved 111")
    expect saved_tables() == [true, true, true, true]
  })
}

test "whatever fails, each table is right or missing, and the report is true" {
  with_tool(() => {
    result = simulate(() => run_command(release_all))
    for index, is_saved in saved_tables() {
      name = expected_files[index].0
      if result.exit_code == 0 or result.stdout.contains("released {name}") { expect is_saved }
      if result.stdout.contains("withheld {name}") { expect not is_saved }
    }
  })
}
