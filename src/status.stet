// The status report, which changes nothing.
import ./names { Name, folder_of, path_of }
import ./project { Project }
import ./report { Report }
import ./slips { Layout, reach }
import ./survey { Unreadable, references_in, survey }

pub fn status(project: Project, edit report: Report) {
  found = survey(project)
  report.lines.push("no reference awaits anyone")
  for drawing in found.drawings { report_broken(project, drawing, found.layout, edit report) }
}

fn report_broken(project: Project, drawing: Name, layout: Layout, edit report: Report) {
  paths = references_in(project, drawing) catch Unreadable { reason } {
    report.lines.push("unreadable: {path_of(drawing)}: {reason}")
    return
  }

  for path in paths {
    place = reach(path, folder_of(drawing), layout.top) else continue
    if place.ups == 0 and not layout.files.has(place.down) {
      report.lines.push("broken: {path_of(drawing)} refers to {path}, which isn't there")
    }
  }
}
