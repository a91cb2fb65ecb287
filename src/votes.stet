// Votes, the keys that sign them, and the two offenses.
import ./chain { CheckpointId }
import ./offices { OfficeId }

pub data Link { source: CheckpointId, target: CheckpointId } where source.height < target.height

// Read-only fields stand in for a signature: other modules can copy a vote and pass it on, but
// can only make one with the office's key.
pub type Vote { pub readonly office: OfficeId, pub readonly link: Link }

pub unique type SigningKey { pub readonly office: OfficeId }

// Returns one key for each of this many offices, in order.
pub fn issue_keys(count: Size) -> List<SigningKey> {
  claim result.size == count and every at, key in result { key.office == at }

  List.filled_by(count, office => SigningKey { office })
}

pub fn SigningKey.sign(self, link: Link) -> Vote {
  claim result.office == @office and result.link == link

  Vote { office: @office, link }
}

pub type Offense = double_vote | spanning_vote

// Two different votes at one height. A vote that's only sent twice is still one vote.
pub spec fn is_double(a: Link, b: Link) -> Bool { a != b and a.target.height == b.target.height }

// `outer` starts below `inner` and ends above it.
pub spec fn spans(outer: Link, inner: Link) -> Bool {
  outer.source.height < inner.source.height and inner.target.height < outer.target.height
}

// Whether one office breaks a rule by voting for both links.
pub spec fn clash(a: Link, b: Link) -> Bool { is_double(a, b) or spans(a, b) or spans(b, a) }

pub fn offense(a: Link, b: Link) -> Offense? {
  claim (result == :double_vote) == is_double(a, b)
  claim (result == :spanning_vote) == (spans(a, b) or spans(b, a))

  if a.target.height == b.target.height {
    return if a == b { none } else { :double_vote }
  }

  (lower, higher) = if a.target.height < b.target.height { (a, b) } else { (b, a) }
  if higher.source.height < lower.source.height { :spanning_vote } else { none }
}
