// Every lab's node in one recall, with the two steps that can change them: delivering a
// message, and finishing a job.
//
// The caller picks the steps, and may deliver any message that has ever been sent. That covers
// every fault: a lost message is never delivered, a delayed one is delivered late, a repeated one
// is delivered again, and a lab that has crashed takes no steps until it restarts.
import ./days { Day }
import ./leaders { leads_to }
import ./node {
  Job, Message, Node, Notice, Suspects, covers, is_passing_step, is_receive_step, lists,
}
import ./queue { Order }
import ./records { Calibration, ChainLength, Instrument, Lab, Records, Suspicion }

part guarantees, invariants, progress, reach

pub type Cluster {
  pub readonly standard: Suspicion,
  pub readonly nodes: List<Node>,
  pub readonly sent: Set<Message> = Set(),                  // all that a node has asked to send
  pub readonly rechecks: List<Instrument> = [],             // in the order that they finished
  pub readonly calibrations: ProofOnly<List<Calibration>>,  // everyone's, which no code can read
  pub readonly urgent: ProofOnly<Instrument?>,
  ranks: ProofOnly<Ranks>,
}
  // Each lab has its own records, and no others.
  claim hold_their_shares(@nodes, @calibrations)
  // The working labs form a tree, with the origin at its root and an unanswered notice on each
  // edge.
  claim are_consistent(@nodes)
  claim messages_agree(@nodes, @sent)
  claim parents_come_first(@nodes, @sent, @ranks)
  claim has_one_origin(@nodes, @standard.instrument.lab)
  // The recall spreads from the standard along each calibration that passes it on, and no other.
  claim @nodes[@standard.instrument.lab].has_recalled(@standard)
  claim every lab in 0..@nodes.size { has_notified(@nodes[lab], @sent) }
  claim suspects_only_traced(@nodes, @sent, @calibrations, @standard)
  claim lists_each_recheck(@rechecks, @nodes)
  claim every lab in 0..@nodes.size { awaits_only_customers(@nodes[lab]) }
  claim notifies_only_customers(@nodes, @sent)
  // The urgent instrument's lab never forgets it.
  claim if @urgent is some(urgent) and urgent.lab < @nodes.size {
    @nodes[urgent.lab].urgent == urgent
  }
  // It stays the same recall.
  claim every method {
    @standard == old @standard and @calibrations == old @calibrations and @urgent == old @urgent
  }

// Starts a recall at the lab that owns `standard`. Only the lab that owns `urgent` is told of that.
pub fn Cluster.new(
  lab_count: Size,
  calibrations: [Calibration],
  standard: Suspicion,
  urgent: Instrument? = none,
  order: Order = :by_day,
) -> Cluster {
  require standard.instrument.lab < lab_count

  claim result.standard == standard
    and result.calibrations == calibrations
    and result.urgent == urgent
  claim result.rechecks.is_empty()

  shares = records.share_out(calibrations, lab_count)
  nodes = List.filled_by(lab_count, lab => {
    own_urgent = if urgent?.lab == lab { urgent } else { none }
    if lab == standard.instrument.lab {
      Node.originate(standard, shares[lab], own_urgent, order)
    } else {
      Node(lab, shares[lab], own_urgent, order)
    }
  })

  Cluster {
    standard,
    nodes,
    calibrations: proof_only(calibrations),
    urgent: proof_only(urgent),
    ranks: proof_only(Ranks { of: nodes.map(_ => 0), next: 1 }),
  }
}

// The earliest day that has been passed on from a rechecked instrument.
pub fn Cluster.day_of(self, instrument: Instrument) -> Day {
  @nodes[instrument.lab].rechecked[instrument]
}

// Returns the messages that the receiver sends in turn.
pub fn Cluster.deliver(edit self, message: Message) -> List<Message> {
  require @sent.has(message)

  // A notice that wasn't being held is acknowledged, unless it brings work to do first.
  claim if message is :notice(notice) and (old @nodes)[notice.to].role != :working_for(notice) {
    result == [:ack(notice)] or @nodes[notice.to].has_own_work()
  }

  claim if message is :ack(notice) { not @nodes[notice.suspect.lab].unanswered.has(notice) }
  claim @rechecks == old @rechecks
  claim is_step_of(message.receiver(), old @nodes, @nodes, result)

  // No message adds to the work left. A notice that isn't being held reduces it, or else is
  // acknowledged, and the acknowledgement of an unanswered notice reduces it.
  spec work_before = (old self).work_left()
  claim @work_left() <= work_before
  claim if message is :notice(notice) and (old @nodes)[notice.to].role != :working_for(notice) {
    @work_left() < work_before or result == [:ack(notice)]
  }

  claim if message is :ack(notice) and (old @nodes)[notice.suspect.lab].unanswered.has(notice) {
    @work_left() < work_before
  }

  // However often a notice is repeated, and however late, only its first copy is looked up.
  claim if not (old self).is_first_copy_of_notice(message) { Records.look_up never called }

  proof is_never_announced_early(self)
  proof suspicion_spreads(@calibrations, @standard, message.subject().suspicion())
  lab = message.receiver()
  @ranks = proof_only(if @nodes[lab].role is :idle { @ranks.with_latest(lab) } else { @ranks })
  messages = @nodes[lab].receive(message)
  proof receiving_is_honest(old @nodes[lab], message, @nodes[lab], @sent, messages, @nodes.size)
  proof receiving_adds_no_work(@calibrations, @standard, old @nodes, message, @nodes[lab], messages)
  @sent.extend(messages)
  proof parents_still_come_first(old @nodes, old @sent, old @ranks, @nodes[lab], @sent)
  proof messages_still_agree(old @nodes, old @sent, @nodes[lab], messages, @sent)
  messages
}

// Returns the messages that the job's lab sends in turn.
pub fn Cluster.finish(edit self, job: Job) -> List<Message> {
  claim match job {
    :recheck(instrument) => @rechecks == old @rechecks + [instrument]
    :earlier_day(_) => @rechecks == old @rechecks
  }

  claim is_step_of(job.lab(), old @nodes, @nodes, result)
  claim @work_left() < (old self).work_left()

  lab = job.lab()
  messages = @nodes[lab].finish(job)
  spec done = (old @nodes)[lab].suspicion_of(job)
  proof suspicion_spreads(@calibrations, @standard, done)
  proof passing_is_honest(old @nodes[lab], done, @nodes[lab], @sent, messages, @nodes.size)
  proof passing_does_work(@calibrations, @standard, old @nodes, done, @nodes[lab], messages)
  if job is :recheck(instrument) { @rechecks.push(instrument) }
  @sent.extend(messages)
  proof still_has_notified(old @nodes[lab], old @sent, done, @nodes[lab], messages, @sent)
  proof messages_still_agree(old @nodes, old @sent, @nodes[lab], messages, @sent)
  messages
}

// Finishes each earlier day that the lab is ready to pass on, and adds to the messages that it has
// to send. Most steps have no such day, so this makes no list of its own.
pub fn Cluster.pass_on_earlier_days(edit self, lab: Lab, edit messages: List<Message>) {
  proved require every message in messages { message.sender() == lab }
  claim is_step_of(lab, old @nodes, @nodes, messages)
  claim not @nodes[lab].holds_back_leader()

  while @nodes[lab].next_earlier_day() is some(suspicion) {
    invariant is_step_of(lab, old @nodes, @nodes, messages)

    messages += @finish(:earlier_day(suspicion))
  }
}
