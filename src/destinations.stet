// What's known from the disk about where references lead. disk_view.stet finds it out.
import ./changes { Layout }
import ./names { Route }
import ./slips { References }

// Where the disk says that a path led at some time, if the layout can't tell: it went through a
// link, or to something that's hidden or outside the project. A place is named as it was then. A
// file is *cut off* if it's no longer enough to correct the path as far as the link.
pub type Destination = nothing | file(Route) | cut_off(Route)

// By the path, and the index of the slip whose move came next.
pub type Destinations = Map<(Text, Size), Destination>

// What was found on the disk: the project's files, and where paths led if those can't tell.
pub data OnDisk { layout: read Layout, destinations: read Destinations }

pub fn OnDisk.destination(self, path: Str, index: Int) -> read Destination? {
  @destinations.get((copy path, try Size.of(index)))
}

// Saved references that have been followed on the disk, so they can be corrected.
pub data Followed { saved: References, destinations: Destinations }

// Destinations are named as they were at the time, so they hold both before a move and after it.
pub fn Followed.among(self, layout: Layout) -> OnDisk {
  OnDisk { layout, destinations: @destinations }
}
