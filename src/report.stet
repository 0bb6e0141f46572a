// Puts a run into words: a line for each event, and a summary or a list at the end.
import ./cluster { Cluster }
import ./days { Day }
import ./node { Message }
import ./records { Instrument, Lab }
import ./register { Register }
import ./simulation { Event }

pub fn trace_line(register: Register, now: Duration, event: Event, shows_days: Bool) -> Text {
  "{seconds(now).pad_start(9)}  {describe(register, event, shows_days)}\n"
}

fn describe(register: Register, event: Event, shows_days: Bool) -> Text {
  match event {
    :sent(message) => "sent {describe_message(register, message, shows_days)}"
    :retried(notice) => "retried {describe_message(register, :notice(notice), shows_days)}"
    :lost(message) => "lost {describe_message(register, message, shows_days)}"
    :repeated(message) => "repeated {describe_message(register, message, shows_days)}"
    :received(message) => "received {describe_message(register, message, shows_days)}"
    :took_parent(notice) =>
      "{register.lab_name(notice.to)} took {register.lab_name(notice.suspect.lab)} as its parent"
    :rechecked(instrument) => "rechecked {register.full_name(instrument)}"
    :announced(lab) => "{register.lab_name(lab)} announced completion"
    :crashed(lab, :before_saving) => "{register.lab_name(lab)} crashed before saving"
    :crashed(lab, :after_saving) => "{register.lab_name(lab)} crashed after saving"
    :interrupted(instrument) => "interrupted the recheck of {register.full_name(instrument)}"
    :restarted(lab) => "{register.lab_name(lab)} restarted"
  }
}

fn describe_message(register: Register, message: Message, shows_days: Bool) -> Text {
  (kind, notice) = match message {
    :notice(sent) => ("notice to", sent)
    :ack(answered) => ("ack from", answered)
  }

  suspect = describe_suspect(register, notice.suspect, notice.since, shows_days)
  "{kind} {register.lab_name(notice.to)} about {suspect}"
}

fn describe_suspect(register: Register, suspect: Instrument, since: Day, shows_days: Bool) -> Text {
  name = register.full_name(suspect)
  if shows_days { "{name} since {days.format(since)}" } else { name }
}

fn seconds(time: Duration) -> Text { "{time.ms() / 1000}.{(time.ms() % 1000).zero_pad(3)}s" }

pub type Summary {
  shows_days: Bool,
  rechecks: List<(Duration, Instrument)> = [],
  announcement: (Duration, Lab)? = none,
  sent: Int = 0,
  retried: Int = 0,
  lost: Int = 0,
  repeated: Int = 0,
  crashes: Int = 0,
  interrupted: Int = 0,
}

pub fn Summary.new(shows_days: Bool) -> Summary { Summary { shows_days } }

pub fn Summary.add(edit self, now: Duration, event: Event) {
  match event {
    :rechecked(instrument) => @rechecks.push((now, instrument))
    :announced(lab) => @announcement = (now, lab)
    :sent(_) => @sent += 1
    :retried(_) => @retried += 1
    :lost(_) => @lost += 1
    :repeated(_) => @repeated += 1
    :crashed(_, _) => @crashes += 1
    :interrupted(_) => @interrupted += 1
    :received(_) | :took_parent(_) | :restarted(_) => {}
  }
}

// For a run that has ended.
pub fn Summary.text(self, register: Register, cluster: Cluster) -> Text {
  (announced_at, origin) = @announcement else panic("a run ends only after completion")
  var text = "Rechecked {@rechecks.size} of {register.instrument_count()} on record:\n"
  for (time, instrument) in @rechecks {
    text.add("{seconds(time).pad_start(9)}  {@row(register, cluster, instrument)}\n")
  }

  text.add("Messages: {@sent} sent, {@retried} retried, {@lost} lost, {@repeated} repeated\n")
  text.add("Crashes: {@crashes}, of which {@interrupted} interrupted a recheck\n")
  text.add("{register.lab_name(origin)} announced completion at {seconds(announced_at)}\n")
  text
}

// The rechecked instruments, by lab and then by name. Sorting whole names would put "north-east/w"
// before "north/w".
pub fn Summary.list(self, register: Register, cluster: Cluster) -> Text {
  if @announcement is none { panic("a run ends only after completion") }
  var instruments = @rechecks.map(((_, instrument)) => instrument), text = ""
  instruments.sort_by(instrument => (register.lab_name(instrument.lab), register.name(instrument)))
  for instrument in instruments { text.add("{@row(register, cluster, instrument)}\n") }
  text
}

// The day is the one that the lab ends with, since an earlier one may come after the recheck.
fn Summary.row(self, register: Register, cluster: Cluster, instrument: Instrument) -> Text {
  describe_suspect(register, instrument, cluster.day_of(instrument), @shows_days)
}
