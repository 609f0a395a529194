// Finds fair shares with no rounding at all, to say which link is each flow's bottleneck.
import ./scenario { LinkSpec }

// The first link of each path that the shares fill, and on which no share is larger.
pub fn exact_bottlenecks(links: [LinkSpec], paths: [List<Size>]) -> List<Size> {
  (shares, spares) = fill_exactly(links, paths)
  var largest = links.map(_ => i128(0))
  for flow, path in paths {
    for link in path { largest[link] = max(largest[link], shares[flow]) }
  }

  List.filled_by(paths.size, flow => {
    paths[flow].filter(link => spares[link] == 0 and largest[link] == shares[flow]).min()
      else panic("every flow has a bottleneck")
  })
}

// Returns each flow's share and what's left of each link. It raises the shares together until a
// link is full, and first makes the unit small enough for that link to divide evenly.
fn fill_exactly(links: [LinkSpec], paths: [List<Size>]) -> (List<i128>, List<i128>) {
  var shares = paths.map(_ => i128(0)), spares = links.map(link => i128(link.rate))
  loop {
    var rising = List<Size>(), counts = links.map(_ => 0)
    for flow, path in paths {
      if path.any(link => spares[link] == 0) { continue }
      rising.push(flow)
      for link in path { counts[link] += 1 }
    }

    var next = counts.find_where(count => count > 0) else return (shares, spares)
    for link, count in counts {
      if spares[link] * counts[next] < spares[next] * count { next = link }
    }

    rise = spares[next]
    for edit share in shares { share *= counts[next] }
    for link, edit spare in spares { spare = spare * counts[next] - rise * counts[link] }
    for flow in rising { shares[flow] += rise }
  }
}
