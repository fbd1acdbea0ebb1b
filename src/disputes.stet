// Finds the sharpest disagreements. A clash is two people putting two ideas in opposite orders, so
// the further apart they place an idea, and the more evenly the team splits, the more it has.
import ./votes { Ballot, Idea, Scale }

fn clashes(ballots: [Ballot], idea: Idea, rival: Idea, scale: Scale) -> Int {
  // Ties and ideas that were left out never make a disagreement.
  claim (result > 0)
    == ((any ballot in ballots { ballot.vote(idea, rival, scale) is :ahead })
      and any ballot in ballots { ballot.vote(idea, rival, scale) is :behind })

  ballots.count(ballot => ballot.vote(idea, rival, scale) is :ahead)
    * ballots.count(ballot => ballot.vote(idea, rival, scale) is :behind)
}

// An idea that people put on opposite sides of each of its `rivals`.
pub data Dispute { idea: Idea, scale: Scale, clashes: Int, rivals: List<Idea> }

// The sharpest come first. A clash involves two ideas, and only counts for the first to be listed,
// so that one stray idea isn't reported again under each idea that it passed.
pub fn ranked(ballots: [Ballot], idea_count: Size) -> List<Dispute> {
  var open = List<Dispute>()
  for idea in 0..idea_count {
    for scale in Scale.all {
      var dispute = Dispute { idea, scale, clashes: 0, rivals: [] }
      for rival in 0..idea_count {
        count = clashes(ballots, idea, rival, scale)
        dispute.clashes += count
        if count > 0 { dispute.rivals.push(rival) }
      }

      if dispute.clashes > 0 { open.push(dispute) }
    }
  }

  var listed = List<Dispute>()
  while open.find_max_by(dispute => dispute.clashes) is some(index) {
    sharpest = open.remove(index)
    for edit other in open {
      if other.scale != sharpest.scale { continue }
      _ = other.rivals.remove(other.rivals.find(sharpest.idea) else continue)
      other.clashes -= clashes(ballots, other.idea, sharpest.idea, other.scale)
    }

    open.retain(dispute => dispute.clashes > 0)
    listed.push(sharpest)
  }

  listed
}
