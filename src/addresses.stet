// Where files are in the documentation folder, and how to get from one folder to another.

// The names that lead from the top of the documentation folder to a file or a folder.
pub type Address = List<Text>

// Up some folders, and then down by names. A route that starts at the top and goes up has left the
// documentation folder.
pub data Route { ups: Size = 0, names: Address }

pub fn parse(path: Str) -> Address { path.split('/').map(name => "{name}") }

pub fn text(address: [Text]) -> Text { address.join("/") }

pub fn folder_of(file: [Text]) -> [Text] {
  require file.size > 0

  file[..file.size - 1]
}

pub fn name_of(file: [Text]) -> Str {
  require file.size > 0

  file[file.size - 1]
}

pub fn with_name(file: Address, name: Str) -> Address { folder_of(file) + ["{name}"] }

// Returns every folder that holds one of these files, apart from the top.
pub fn folders_above(files: [Address]) -> Set<Address> {
  var folders = Set<Address>()
  for file in files {
    for depth in 1..file.size { folders.add(copy file[..depth]) }
  }

  folders
}

pub spec fn holds(folder: [Text], address: [Text]) -> Bool {
  folder.size <= address.size and every i in 0..folder.size { folder[i] == address[i] }
}

// Counts the names that two addresses begin with in common.
pub fn shared_depth(a: [Text], b: [Text]) -> Size {
  claim result <= a.size and result <= b.size
  claim every i in 0..result { a[i] == b[i] }
  claim result == a.size or result == b.size or a[result] != b[result]

  var depth: Size = 0
  while depth < a.size and depth < b.size and a[depth] == b[depth] { depth += 1 }

  depth
}

pub fn is_within(address: [Text], folder: [Text]) -> Bool {
  claim result == holds(folder, address)

  shared_depth(address, folder) == folder.size
}

// Reads the names of a relative path as a browser does, so `a/../b` is `b` even if there's no `a`.
pub fn Route.of_names(names: [Text]) -> Route {
  var route = Route { names: [] }
  for name in names { route.step(name) }
  route
}

pub fn Route.step(edit self, name: Str) {
  match name {
    "" | "." => {}
    ".." => if @names.pop() is none { @ups += 1 }
    else => @names.push(name)
  }
}

// Returns the place that a route from this folder reaches, as a route from the top.
pub fn follow(folder: [Text], route: Route) -> Route {
  if route.ups > folder.size {
    return Route { ups: route.ups - folder.size, names: route.names }
  }

  Route { names: folder[..folder.size - route.ups] + route.names }
}

// Returns the shortest route from a folder to a place, which is given as a route from the top.
pub fn route_to(folder: [Text], place: Route) -> Route {
  claim follow(folder, result) == place

  if place.ups > 0 {
    return Route { ups: folder.size + place.ups, names: place.names }
  }

  depth = shared_depth(folder, place.names)
  Route { ups: folder.size - depth, names: copy place.names[depth..] }
}
