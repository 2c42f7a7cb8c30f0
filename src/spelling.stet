// Writes a new path for a link, as much like its old one as will work.
import ./addresses { Address, Route, folder_of, name_of, with_name }
import ./site { Reach, Site }
import ./targets { Target }

// Returns a path for a link on this page, in the form that `wanted` gives if that reaches it.
pub fn path_to(after: Site, page: Address, wanted: Reach, style: Target) -> Text {
  mount = after.tree.home.last_items(wanted.height)
  if shortened(wanted) is some(names) {
    path = spell(page, Route { names }, mount, style)
    if is_path_to(after, page, path, wanted) { return path }
  }

  place = wanted.place
  if wanted.passed_page is not none or after.page_in_front_of(place) is not none {
    return Target { ..style, ends_with_slash: true }.spell_from(page, place)
  }

  is_file = place.ups == 0 and after.tree.is_file(place.names)
  in_full = Target { ..style, ends_with_slash: style.ends_with_slash and not is_file }
  path = spell(page, place, mount, in_full)
  if wanted.height == 0 or is_path_to(after, page, path, wanted) { return path }

  // /docs/a.md could now mean docs/a.md inside the documentation. A relative path means one thing.
  in_full.spell_from(page, place)
}

fn is_path_to(after: Site, page: Address, path: Str, wanted: Reach) -> Bool {
  targets.read(path, :markdown) is some(target) and after.leads_to(page, target, wanted)
}

// `mount` has the names before the top, for a path that begins with /.
fn spell(page: Address, place: Route, mount: [Text], style: Target) -> Text {
  if style.is_from_top {
    style.spell(Route { names: mount + place.names })
  } else {
    style.spell_from(page, place)
  }
}

fn shortened(wanted: Reach) -> Address? {
  file = wanted.place.names
  match wanted.form {
    :full => none
    :without_extension => with_name(file, name_of(file).cut_last('.').0)
    :as_html => with_name(file, "{name_of(file).cut_last('.').0}.html")
    :as_folder => copy folder_of(file)
  }
}
