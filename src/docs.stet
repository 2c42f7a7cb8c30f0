// Reads the documentation folder into memory.
import file_details
import io
import system
import ./addresses { Address }
import ./inner_lists { InnerLists }
import ./mentions
import ./problems { refusal }
import ./redirects
import ./symlinks { Symlinks }
import ./tree { Tree }

pub data Docs {
  tree: Tree = Tree {},
  pages: Map<Address, List<u8>> = Map(),
  redirect_list: Text = "",
  inner_lists: InnerLists = Map(),
  other_texts: Map<Address, List<u8>> = Map(),  // These are searched, but never changed.
  symlinks: Symlinks = Map(),
}

// `home` is the folder's absolute path.
pub fn read(folder: io.Folder, home: Address) -> Docs {
  var docs = Docs { tree: Tree { home } }
  for entry in folder.walk(enter: path => not is_skipped(path)) {
    address = addresses.parse(entry.name)
    if addresses.name_of(address) == tree.work_folder {
      // The pages that it holds wouldn't be repaired.
      inner = addresses.text(addresses.folder_of(address))
      fail refusal("a move in {inner} was interrupted: run with --apply on that folder first")
    }

    kind: tree.Kind = match entry.stat.kind {
      _ if is_skipped(entry.name) => :opaque
      :folder => :folder
      :file => tree.kind_of_file(addresses.name_of(address))
      else => :opaque
    }

    docs.tree.add(address, kind)
    if kind is :page { docs.pages[address] = folder.read(entry.name) }
    if entry.stat.kind is :link {
      docs.symlinks[address] =
        system.decode_file_name(file_details.link_target_in(folder, entry.name))
    }

    if kind is :other_file and entry.name == redirects.file_name {
      docs.redirect_list = folder.read_text(entry.name)
    } else if kind is :other_file | :picture and mentions.is_worth_searching(entry.name) {
      text = folder.read(entry.name)
      if addresses.name_of(address) == redirects.file_name {
        inner = addresses.folder_of(address)
        docs.inner_lists[inner] = inner_lists.destinations_in(text.utf8_lossy(), inner)
      }

      docs.other_texts[address] = text
    }
  }

  docs
}

// Returns what a file held, if it's a page or the list of redirects.
pub fn Docs.text_of(self, file: Address) -> List<u8>? {
  if file == [redirects.file_name] { copy @redirect_list.bytes } else { @pages.get(file) }
}

fn is_skipped(path: Str) -> Bool { tree.is_skipped(addresses.name_of(addresses.parse(path))) }
