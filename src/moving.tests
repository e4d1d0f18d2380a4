// Programs that take a plain lock while a move is under way.
import sim
import server/scenarios { read_file, run_command }
import ./scenes { refuses, start_flock, title_at, with_project }

// A move writes itself into the journal once it has read the drawings.
fn is_still_reading() -> Bool {
  not (read_file(".slips/ledger.json") else "").contains("moving")
}

test "a swap is refused if one of its drawings is locked while it's reading" with scenarios {
  set_time_limit(120s)
  operation = each(1..=140)
  with_project(() => {
    (swapped, locked) = sim.pause_at_file_operation(
      operation,
      5s,
      () => run_command("swap grid.dxf sheet.dxf"),
      _ => is_still_reading()
        and title_at("grid.dxf") == "grid"
        and start_flock("grid.dxf").stdout() == "locked\n",
    )

    if operation == 140 { expect locked != true }  // So no operation was left out.
    if locked == true {
      expect swapped
        == refuses("the program that has locked grid.dxf may save over whatever is named grid.dxf")
      expect title_at("grid.dxf") == "grid"
    }
  })
}
