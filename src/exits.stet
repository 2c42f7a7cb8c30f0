// Finds where a relative link passes out of sight, since it's only repaired as far as that.
import ./addresses { Address, Route, folder_of }
import ./targets { Step, Target }
import ./tree { Tree }

// The folder that the link has come to, as a route from the top, and where its next name is
// written.
pub data Exit { folder: Route, offset: Size }

// Finds the first name that can't be looked up, in a link on this page.
pub fn find(page: Address, steps: [Step], before: Tree) -> Exit? {
  var folder = Route { names: folder_of(page) }
  for Step { name, offset } in steps {
    if name is not "" | "." | ".." and before.hides_names_in(folder.ups, folder.names) {
      return Exit { folder, offset }
    }

    folder.step(name)
  }

  none
}

// Returns the part of a link on this page that comes before its exit.
pub fn Exit.path_from(self, page: Address, style: Target) -> Text {
  Target { ..style, ends_with_slash: true }.spell_from(page, @folder)
}
