// Every lab's node in one recall, with the two steps that can change them.
//
// The caller picks the steps, and may deliver any message that has ever been sent. That covers
// every fault: a lost message is never delivered, a delayed one is delivered late, a repeated one
// is delivered again, and a lab that has crashed takes no steps until it restarts.
import ./node { Message, Node }
import ./records { Calibration, Instrument }

pub type Cluster {
  pub readonly nodes: List<Node>,
  pub readonly sent: Set<Message> = Set(),       // all that a node has asked to send
  pub readonly rechecks: List<Instrument> = [],  // in the order that they finished
}

// Starts a recall at the lab that owns `standard`.
pub fn Cluster.new(lab_count: Size, calibrations: [Calibration], standard: Instrument) -> Cluster {
  require standard.lab < lab_count

  shares = records.share_out(calibrations, lab_count)
  nodes = List.filled_by(lab_count, lab => {
    if lab == standard.lab { Node.originate(standard, shares[lab]) } else { Node(lab, shares[lab]) }
  })

  Cluster { nodes }
}

// Returns the messages that the receiver sends in turn.
pub fn Cluster.deliver(edit self, message: Message) -> List<Message> {
  require @sent.has(message)

  messages = @nodes[message.receiver()].receive(message)
  @sent.extend(messages)
  messages
}

// Returns the messages that the instrument's lab sends in turn.
pub fn Cluster.finish_recheck(edit self, instrument: Instrument) -> List<Message> {
  messages = @nodes[instrument.lab].finish_recheck(instrument)
  @rechecks.push(instrument)
  @sent.extend(messages)
  messages
}
