// Each agency is one letter, and S is the source. "SA AB" is a link from S to A and one from A to
// B.
fn breach(approved: Str, links: Str) -> Breach? {
  find_breach(
    "S",
    approved.words().map(agency => "{agency}"),
    links.words().map(link => Link { sender: link[..1], receiver: link[1..] }),
  )
}

expect breach("", "") is none
expect breach("A B C", "BC AB SA") is none
expect breach("A B", "SA AB BA") is none
expect breach("A", "SA AB") is none
expect breach("A", "SA AS") == :writes_to_source
expect breach("B", "SA SB AB") == :unapproved_sender
expect breach("A", "") == :untraced_copy

// Each has a transfer that fills it, but they only vouch for each other.
expect breach("A B", "AB BA") == :untraced_copy
