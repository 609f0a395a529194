// Some of a network's paths, and only the links that they cross. A search for fair shares takes
// time for each link that it's given, and most of a large network may be out of use.
import ./bottleneck
import ./fair { Capacity, Group }
import ./scenario { LinkSpec, Route, is_valid_path }

// The links are numbered afresh. They keep their order, since that settles ties.
pub type Subnet {
  pub readonly paths: List<Size>,  // As positions among all of the network's.
  links: List<Size>,               // The same.
  routes: List<Route>,             // Each path's links, as positions in `links`.
  capacities: List<Capacity>,
}
  claim every route in @routes { is_valid_path(route, @capacities.size) }

pub fn Subnet.new(all_links: [LinkSpec], all_routes: [Route], take paths: List<Size>) -> Subnet {
  proved require every route in all_routes { is_valid_path(route, all_links.size) }

  paths.sort()
  paths.dedup()
  var links = List<Size>()
  for path in paths { links.extend(all_routes[path]) }
  links.sort()
  links.dedup()

  routes = paths.map(path => Route(all_routes[path].map(link => position_in(links, link))))
  capacities: List<Capacity> = links.map(link => all_links[link].rate)
  Subnet { paths, links, routes, capacities }
}

fn position_in(sorted: [Size], link: Size) -> Size {
  claim result < sorted.size and sorted[result] == link

  position = sorted.partition_point(other => other < link)
  if sorted[position] != link { panic("every link of a path is listed") }
  position
}

// Gives `note` each path that has flows on it, with their fair share.
pub inline fn Subnet.share_out(self, flows_on: [Size], note: fn(Size, Int)) {
  (paths_on, groups) = @groups(flows_on)
  for position, share in fair.max_min(@capacities, groups) { note(paths_on[position], share.rate) }
}

// The same, with their bottleneck.
pub inline fn Subnet.find_bottlenecks(self, flows_on: [Size], note: fn(Size, Size)) {
  (paths_on, groups) = @groups(flows_on)
  for position, link in bottleneck.find_bottlenecks(@capacities, groups) {
    note(paths_on[position], @links[link])
  }
}

// The paths that have flows on them, and a group for each.
fn Subnet.groups(self, flows_on: [Size]) -> (List<Size>, List<Group>) {
  claim fair.has_valid_paths(result.1, @capacities.size)

  var paths_on = List<Size>(), groups = List<Group>()
  paths_on.reserve(@paths.size)
  groups.reserve(@paths.size)
  for position, path in @paths {
    if flows_on[path] == 0 { continue }
    groups.push(Group { path: @routes[position], flows: flows_on[path] })
    paths_on.push(path)
  }

  (paths_on, groups)
}
