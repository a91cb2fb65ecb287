// Keeps an honest office's key, and refuses to sign anything that could be held against it.
import ./offices { OfficeId }
import ./votes { Link, SigningKey, Vote, clash }

// A voter only has to remember the heights of its latest vote. No link has a target at height 0, so
// the first vote is always allowed.
pub type Voter {
  key: SigningKey,
  pub readonly source_height: Size = 0,
  pub readonly target_height: Size = 0,
  pub readonly signed: ProofOnly<List<Link>> = proof_only([]),
}
  // No two votes that it has ever signed are an offense.
  claim every a in @signed {
    every b in @signed { not clash(a, b) }
  }
  claim every link in @signed {
    link.source.height <= @source_height and link.target.height <= @target_height
  }

pub spec fn Voter.office(self) -> OfficeId { @key.office }

pub fn Voter.new(take key: SigningKey) -> Voter { Voter { key } }

pub fn Voter.vote(edit self, link: Link) -> Vote? {
  claim @office() == (old self).office()

  // It signs any link that ends above its latest vote, and doesn't start below it.
  claim (result is not none)
    == (link.target.height > old @target_height and link.source.height >= old @source_height)

  claim if result is some(vote) {
    vote.link == link and vote.office == @key.office and @signed == old @signed + [link]
  } else {
    @signed == old @signed
  }

  if link.target.height <= @target_height or link.source.height < @source_height { return none }
  @source_height = link.source.height
  @target_height = link.target.height
  @signed = proof_only(@signed + [link])
  @key.sign(link)
}
