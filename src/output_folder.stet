// An open folder of a run's output. Only the top one is opened by its path, and just once, since
// that path may come to name another run's folder. Everything else is reached from it.
import io

pub type OutputFolder {
  pub readonly handle: io.Folder,
  prefix: Text,  // This leads to it from the top.
}

pub fn OutputFolder.open_top(path: Path) -> OutputFolder {
  OutputFolder { handle: io.Folder.open_or_create(path), prefix: "" }
}

// It fails if the name is taken, since a folder that's already there could be another run's.
pub fn OutputFolder.make_subfolder(self, name: Str) -> OutputFolder {
  if @handle.exists(name) { fail @handle.error(name, :exists) }

  @handle.make_folders(name, durable: false)  // It's synced with the files, when the run ends.
  OutputFolder { handle: @handle.subfolder(name), prefix: "{@prefix}{name}/" }
}

pub fn OutputFolder.path_from_top(self, name: Str) -> Text { @prefix + name }
