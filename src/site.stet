// Works out what a link reaches.
import ./addresses { Address, Route, folder_of, name_of, with_name }
import ./redirects { Redirects }
import ./targets { Target }
import ./tree { Tree }

// A link to a folder reaches the first of these that's in it.
const index_names: List<Text> = ["index.md", "_index.md", "README.md", "readme.md"]

// The ways to name the page guide/index.md: in full, as guide/index, as guide/index.html or as
// guide/.
pub type Form = full | without_extension | as_html | as_folder

// What a link reaches, and how it gets there.
pub data Reach {
  place: Route,  // from the top
  form: Form = :full,
  height: Size = 0,              // as in a Reading
  heading: Text? = none,         // from a redirect on the way, which overrides the link's own
  passed_page: Address? = none,  // a.md, if the link is `a/` and reaches the folder instead
}

// A place that a link may name, where there may be nothing. `height` counts the folders above the
// top that the link names on its way in, so it's 1 for /docs/a.md and ../docs/a.md.
data Reading { place: Route, height: Size }

pub type Site {
  pub readonly tree: Tree,
  pub readonly redirects: Redirects,
  by_loose_key: Map<Text, List<Address>>,
}

pub fn Site.new(take files: Tree, take redirects: Redirects = Map()) -> Site {
  var by_loose_key = Map<Text, List<Address>>()
  for address, _ in files.entries {
    by_loose_key.get_or_insert(tree.loose_key(address), []).push(address)
  }

  Site { tree: files, redirects, by_loose_key }
}

// Returns what a link on this page reaches, or none if it's broken. It's taken to work if it leads
// where we can't look, or to a redirect, or if it would work on a disk that ignores case.
pub fn Site.reach(self, page: Address, target: Target) -> Reach? {
  for Reading { place, height } in @readings(page, target) {
    found = @look_up_forgivingly(place, target.prefers_folder) else continue
    passed_page = if target.prefers_folder { @page_in_front_of(found.place) } else { none }
    return Reach { ..found, height, passed_page }
  }

  none
}

// Returns the page or the picture that a link would reach on a site that serves a.md as a/.
pub fn Site.reach_if_published(self, page: Address, target: Target) -> Address? {
  is_index = @look_up(Route { names: folder_of(page) })?.place == Route { names: page }
  if is_index { return none }
  served = with_name(page, name_of(page).cut_last('.').0) + ["index.html"]

  // There `b/` is the address of b.md, even if there's a folder b too.
  Reach { place, passed_page, .. } = try @reach(served, target)
  if passed_page is not none { return passed_page }
  if place.ups > 0 or @tree.entries.get(place.names) is none | some(:folder) { return none }

  // This goes by the name, so that a symbolic link counts.
  if tree.kind_of_file(name_of(place.names)) is :page | :picture { place.names } else { none }
}

// Unlike `reach`, this forgives nothing, and the link has to work from where the wanted one
// started. Nor may a likelier reading take it somewhere else, even to another heading.
pub fn Site.leads_to(self, page: Address, target: Target, wanted: Reach) -> Bool {
  prefers_folder = target.prefers_folder
  for Reading { place, height } in @readings(page, target) {
    if keeps_height(target, height, wanted.height) {
      if place == wanted.place { return prefers_folder or @page_in_front_of(place) is none }
      return @look_up(place, prefers_folder)?.place == wanted.place
    }

    found = @look_up_forgivingly(place, prefers_folder) else continue
    if found.place != wanted.place or found.heading is not none { return false }
  }

  false
}

// A site has one top, so a path that begins with / has to start at the same folder as it did. A
// relative one just mustn't come to rely on more of the names above the documentation.
fn keeps_height(target: Target, height: Size, earlier: Size) -> Bool {
  if target.is_from_top { height == earlier } else { height <= earlier }
}

// Returns a.md for a folder a that has no index page. Only a link that prefers a folder gets past
// it.
pub fn Site.page_in_front_of(self, place: Route) -> Address? {
  if not @tree.is_folder(place.names) { return none }
  found = try @look_up(place)
  if found.form is :without_extension | :as_html { found.place.names } else { none }
}

// The likeliest comes first. A path that begins with / may start at the top of the documentation,
// or at a folder above it.
fn Site.readings(self, page: Address, target: Target) -> List<Reading> {
  if not target.is_from_top {
    followed = addresses.follow(folder_of(page), target.route)
    place = @tree.without_detour(followed)
    return [Reading { place, height: followed.ups - place.ups }]
  }

  var readings = List<Reading>()
  for height in 0..=@tree.home.size {
    if addresses.is_within(target.route.names, @tree.home.last_items(height)) {
      readings.push(Reading { place: Route { names: copy target.route.names[height..] }, height })
    }
  }

  readings
}

// Returns what's at a place, or the page that it's short for.
pub fn Site.look_up(self, place: Route, prefers_folder: Bool = false) -> Reach? {
  claim if place.names.size > 0 and @tree.is_page(place.names) { result?.place == place }

  if @tree.is_out_of_sight(place) { return Reach { place } }
  is_folder = @tree.is_folder(place.names)
  if @tree.entries.has(place.names) and not is_folder { return Reach { place } }
  for (page, form) in pages_meant_by(place.names) {
    if is_folder and prefers_folder and form is not :as_folder { continue }
    if @may_be_page(page) { return Reach { place: Route { names: page }, form } }
  }

  if is_folder { Reach { place } } else { none }
}

fn Site.look_up_forgivingly(self, place: Route, prefers_folder: Bool) -> Reach? {
  @look_up(place, prefers_folder)
    else @redirected(place.names)
    else @in_other_case(place.names, prefers_folder)
}

fn Site.redirected(self, address: Address) -> Reach? {
  for (old_address, form) in [(address, Form.full)] + pages_meant_by(address) {
    if @redirects.get(old_address) is some(to) {
      return Reach { place: Route { names: to.page }, form, heading: to.heading }
    }
  }

  none
}

fn Site.in_other_case(self, address: Address, prefers_folder: Bool) -> Reach? {
  if @by_loose_key.get(tree.loose_key(address)) is some([only]) {
    return @look_up(Route { names: only }, prefers_folder)
  }

  for (page, form) in pages_meant_by(address) {
    if @by_loose_key.get(tree.loose_key(page)) is some([only]) and @may_be_page(only) {
      return Reach { place: Route { names: only }, form }
    }
  }

  none
}

// For an address with a page's name. A symbolic link there is taken to lead to a page.
fn Site.may_be_page(self, address: Address) -> Bool {
  @tree.entries.get(address) is some(:page | :opaque)
}

fn pages_meant_by(address: Address) -> List<(Address, Form)> {
  var pages = index_names.map(index => (address + [index], Form.as_folder))
  name = address.last() else return pages
  for extension in tree.page_extensions {
    pages.push((with_name(address, "{name}.{extension}"), :without_extension))
    if name.strip_suffix(".html") is some(stem) {
      pages.push((with_name(address, "{stem}.{extension}"), :as_html))
    }
  }

  pages
}
