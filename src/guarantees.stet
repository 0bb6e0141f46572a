// The rules of NOTES.md, for every state that a Cluster can reach.
part of cluster

pub spec fn Cluster.is_announced(self) -> Bool {
  any node in @nodes { node.has_announced }
}

// Completion is never announced while a recheck is unfinished or a notice is unacknowledged.
pub proof fn is_never_announced_early(cluster: Cluster) {
  claim every lab, node in cluster.nodes {
    if cluster.is_announced() { node.waiting.is_empty() and node.unanswered.is_empty() }
  } by {
    origin_waits_for(cluster, lab)
  }

  // A lab can't get there by forgetting a notice.
  claim every notice: Notice {
    if cluster.is_announced() and cluster.sent.has(:notice(notice)) {
      cluster.sent.has(:ack(notice))
    }
  }
}
