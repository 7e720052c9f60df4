// Where one field's copies may get their values from.
import sql { Row }

// The two ends of a transfer.
pub data Link is Row { sender: Text, receiver: Text }

pub type Breach = writes_to_source | unapproved_sender | untraced_copy

// Returns a rule that these links break, or none if they keep them all.
pub fn find_breach(source: Str, approved: [Text], links: [Link]) -> Breach? {
  claim (result is none)
    == ((every link in links { link.receiver != source })
      and (every link in links { link.sender == source or approved.has(link.sender) })
      and (every agency in approved { traces_back(source, links, agency) }))

  // No value enters from anywhere but the source, not even by way of a copy's second transfer.
  claim if result is none {
    every link in links { traces_back(source, links, link.sender) }
  }

  if links.any(link => link.receiver == source) { return :writes_to_source }

  may_send = Set.of(approved)
  if links.any(link => link.sender != source and not may_send.has(link.sender)) {
    return :unapproved_sender
  }

  traced = hops_from(source, links)
  if approved.any(agency => not traced.has(agency)) { return :untraced_copy }
  none
}

// Returns each agency that a chain of links leads to, with the length of one such chain.
fn hops_from(source: Str, links: [Link]) -> Map<Text, Int> {
  claim every agency: Text { result.has(agency) == traces_back(source, links, agency) }

  var hops = Map<Text, Int>()
  hops[source] = 0
  loop {
    invariant every agency, n in hops { n >= 0 and is_within(source, links, agency, n) }

    var has_grown = false
    for at, link in links {
      invariant has_grown
        or every done in links[..at] { not hops.has(done.sender) or hops.has(done.receiver) }

      if not hops.has(link.receiver) and hops.get(link.sender) is some(n) {
        hops[link.receiver] = n + 1
        has_grown = true
      }
    }

    if not has_grown { break }
  }

  prove every agency: Text {
    every n: Int {
      if is_within(source, links, agency, n) { hops.has(agency) }
    }
  } by {
    no_chain_leaves(source, links, hops, agency, n)
  }

  hops
}

spec fn traces_back(source: Str, links: [Link], agency: Str) -> Bool {
  any hops: Int { is_within(source, links, agency, hops) }
}

// Whether a chain of at most `hops` links leads from the source to the agency.
spec fn is_within(source: Str, links: [Link], agency: Str, hops: Int) -> Bool {
  decreases max(hops, 0)

  if agency == source { return true }
  hops > 0 and any link in links {
    link.receiver == agency and is_within(source, links, link.sender, hops - 1)
  }
}

// If no link leads out of the agencies that were found, then no chain does.
proof fn no_chain_leaves(
  source: Str,
  links: [Link],
  found: Map<Text, Int>,
  agency: Str,
  hops: Int,
) {
  require found.has(source)
  require every link in links { not found.has(link.sender) or found.has(link.receiver) }
  claim if is_within(source, links, agency, hops) { found.has(agency) }
  decreases max(hops, 0)

  if hops > 0 {
    prove every link in links {
      if is_within(source, links, link.sender, hops - 1) { found.has(link.sender) }
    } by {
      no_chain_leaves(source, links, found, link.sender, hops - 1)
    }
  }
}
