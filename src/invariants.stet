// Why the claims on Cluster hold: the facts that every step keeps, and the lemmas that show it.
part of cluster

// Says in which order the labs last began working.
spec data Ranks { of: List<Int>, next: Int }

spec fn Ranks.with_latest(self, lab: Int) -> Ranks {
  require 0 <= lab < @of.size

  Ranks { of: @of.with_item_at(lab, @next), next: @next + 1 }
}

spec fn are_consistent(nodes: [Node]) -> Bool {
  every lab in 0..nodes.size { nodes[lab].lab == lab and nodes[lab].is_consistent() }
}

spec fn hold_their_shares(nodes: [Node], calibrations: [Calibration]) -> Bool {
  (every each in calibrations {
    each.reference.lab < nodes.size and each.instrument.lab < nodes.size
  }) and every lab in 0..nodes.size { nodes[lab].records.are_share_of(calibrations, lab) }
}

// A notice stays unanswered at least until an acknowledgement has been sent, and that's sent only
// by a lab that has acted on the notice and will never be working for it again.
spec fn messages_agree(nodes: [Node], sent: Set<Message>) -> Bool {
  (every lab in 0..nodes.size {
    every notice: Notice {
      if nodes[lab].unanswered.has(notice) { sent.has(:notice(notice)) }
    }
  })
    and (every notice: Notice {
      if sent.has(:notice(notice)) {
        notice.suspect.lab < nodes.size
          and notice.to < nodes.size
          and (nodes[notice.suspect.lab].unanswered.has(notice) or sent.has(:ack(notice)))
      }
    })
    and (every notice: Notice {
      if sent.has(:ack(notice)) {
        sent.has(:notice(notice))
          and notice.to < nodes.size
          and nodes[notice.to].has_acted_on(notice)
          and nodes[notice.to].role != :working_for(notice)
      }
    })
}

// A lab's parent began working before it did, so following parents can't go round in a loop.
spec fn parents_come_first(nodes: [Node], sent: Set<Message>, ranks: Ranks) -> Bool {
  ranks.of.size == nodes.size
    and (every lab in 0..nodes.size { 0 <= ranks.of[lab] < ranks.next })
    and every lab in 0..nodes.size {
      if nodes[lab].role is :working_for(notice) {
        sent.has(:notice(notice))
          and notice.suspect.lab < nodes.size
          and ranks.of[notice.suspect.lab] < ranks.of[lab]
      }
    }
}

// One lab is the origin until it announces, and no other is or does.
spec fn has_one_origin(nodes: [Node], origin: Lab) -> Bool {
  origin < nodes.size
    and (if nodes[origin].has_announced {
      nodes[origin].role is :idle
    } else {
      nodes[origin].role is :origin
    })
    and every lab in 0..nodes.size {
      if nodes[lab].has_announced or nodes[lab].role is :origin { lab == origin }
    }
}

// All that `messages_agree` needs to know about a step.
spec fn is_honest_step(
  before: Node,
  after: Node,
  sent: Set<Message>,
  sends: [Message],
  lab_count: Int,
) -> Bool {
  every notice: Notice {
    (if before.has_acted_on(notice) {
      after.has_acted_on(notice)
        and (after.role != :working_for(notice) or before.role == after.role)
    })
      and (if after.unanswered.has(notice) {
        before.unanswered.has(notice) or sends.has(:notice(notice))
      })
      and (if before.unanswered.has(notice) {
        after.unanswered.has(notice) or sent.has(:ack(notice))
      })
      and (if sends.has(:notice(notice)) {
        after.unanswered.has(notice) and notice.suspect.lab == before.lab and notice.to < lab_count
      })
      and (if sends.has(:ack(notice)) {
        sent.has(:notice(notice))
          and notice.to == before.lab
          and after.has_acted_on(notice)
          and after.role != :working_for(notice)
      })
  }
}

proof fn receiving_is_honest(
  before: Node,
  message: Message,
  after: Node,
  sent: Set<Message>,
  sends: [Message],
  lab_count: Int,
) {
  require before.is_consistent(), sent.has(message), is_receive_step(before, message, after, sends)
  require if before.role is :working_for(notice) { sent.has(:notice(notice)) }
  claim is_honest_step(before, after, sent, sends, lab_count)
}

proof fn passing_is_honest(
  before: Node,
  done: Suspicion,
  after: Node,
  sent: Set<Message>,
  sends: [Message],
  lab_count: Int,
) {
  require before.is_consistent(), is_passing_step(before, done, after, sends)
  require every notice: Notice {
    if before.is_for_customer(notice) { notice.to < lab_count }
  }

  require if before.role is :working_for(notice) { sent.has(:notice(notice)) }
  claim is_honest_step(before, after, sent, sends, lab_count)
}

proof fn messages_still_agree(
  nodes: [Node],
  sent: Set<Message>,
  after: Node,
  sends: [Message],
  sent_after: Set<Message>,
) {
  require messages_agree(nodes, sent), after.lab < nodes.size, nodes[after.lab].lab == after.lab
  require is_honest_step(nodes[after.lab], after, sent, sends, nodes.size)
  require every message: Message {
    sent_after.has(message) == (sent.has(message) or sends.has(message))
  }

  claim messages_agree(nodes.with_item_at(after.lab, after), sent_after)
}

// Only an idle lab takes a parent. It's nobody's parent itself, so it can rank after all the
// others.
proof fn parents_still_come_first(
  nodes: [Node],
  sent: Set<Message>,
  ranks: Ranks,
  after: Node,
  sent_after: Set<Message>,
) {
  spec lab = after.lab

  require parents_come_first(nodes, sent, ranks), lab < nodes.size
  require messages_agree(nodes, sent), are_consistent(nodes)
  require every message: Message {
    if sent.has(message) { sent_after.has(message) }
  }

  require if after.role is :working_for(notice) and after.role != nodes[lab].role {
    nodes[lab].role is :idle
      and sent.has(:notice(notice))
      and notice.suspect.lab < nodes.size
      and notice.suspect.lab != lab
  }

  spec ranks_after = if nodes[lab].role is :idle { ranks.with_latest(lab) } else { ranks }
  claim parents_come_first(nodes.with_item_at(lab, after), sent_after, ranks_after)
}

// A working lab's parent is working too, and so on up to the origin.
proof fn origin_waits_for(cluster: Cluster, lab: Int) {
  require 0 <= lab < cluster.nodes.size
  claim cluster.nodes[lab].role is :idle or not cluster.is_announced()
  decreases cluster.ranks.of[lab]

  if cluster.nodes[lab].role is :working_for(notice) {
    // The lab hasn't acknowledged this notice, so its parent is still waiting.
    prove cluster.nodes[notice.suspect.lab].unanswered.has(notice)
    origin_waits_for(cluster, notice.suspect.lab)
  }
}

// A working lab that can't progress has a working child, and the tree has to end somewhere.
proof fn progress_below(cluster: Cluster, lab: Int) {
  require 0 <= lab < cluster.nodes.size, cluster.nodes[lab].role is not :idle
  claim any other in 0..cluster.nodes.size { cluster.can_progress_at(other) }
  decreases cluster.ranks.next - cluster.ranks.of[lab]

  if not cluster.can_progress_at(lab) {
    notice = cluster.nodes[lab].unanswered.key_at(0)
    progress_below(cluster, notice.to)
  }
}
