// The path that the supervisor was given, and the folder that it locked there.
import cores
import file_details
import io
import unix { Metadata }

pub data Home { path: Path, folder: Metadata }

// Whether the path no longer leads to that folder. A failing disk isn't a move.
pub fn Home.has_moved(self) -> Bool {
  found = cores.without_blocking(() => file_details.metadata(@path, follow: true)) catch e {
    return e is io.Error { reason: :denied | :invalid, .. }
  }

  not (found is some(there) and there.is_same_file(@folder))
}
