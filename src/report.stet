// Puts a run into words: a line for each event, and a summary or a list at the end.
import ./cluster { Cluster }
import ./days { Day }
import ./node { Message }
import ./records { Instrument, Lab }
import ./register { Register }
import ./scope { Scope }
import ./simulation { Event }

// The first two fields say how to word things, and the rest are what has been seen of the run.
pub type Report {
  register: read Register,
  scope: Scope,
  rechecks: List<(Duration, Instrument)> = [],
  announcement: (Duration, Lab)? = none,
  sent: Int = 0,
  retried: Int = 0,
  lost: Int = 0,
  repeated: Int = 0,
  crashes: Int = 0,
  interrupted: Int = 0,
}

pub fn Report.new(register: Register, scope: Scope) -> Report { Report { register, scope } }

pub fn Report.add(edit self, now: Duration, event: Event) {
  match event {
    :rechecked(instrument) => @rechecks.push((now, instrument))
    :announced(lab) => @announcement = (now, lab)
    :sent(_) => @sent += 1
    :retried(_) => @retried += 1
    :lost(_) => @lost += 1
    :repeated(_) => @repeated += 1
    :crashed(_, _) => @crashes += 1
    :interrupted(_) => @interrupted += 1
    :received(_) | :took_parent(_) | :restarted(_) => {}
  }
}

pub fn Report.trace_line(self, now: Duration, event: Event) -> Text {
  "{seconds(now).pad_start(9)}  {@describe(event)}\n"
}

// For a run that has ended.
pub fn Report.summary(self, cluster: Cluster) -> Text {
  (announced_at, origin) = @announcement else panic("a run ends only after completion")
  var text = "Rechecked {@rechecks.size} of {@register.instrument_count()} on record:\n"
  for (time, instrument) in @rechecks {
    text.add("{seconds(time).pad_start(9)}  {@row(cluster, instrument)}\n")
  }

  text.add("Messages: {@sent} sent, {@retried} retried, {@lost} lost, {@repeated} repeated\n")
  text.add("Crashes: {@crashes}, of which {@interrupted} interrupted a recheck\n")
  text.add("{@register.lab_name(origin)} announced completion at {seconds(announced_at)}\n")
  text
}

// The rechecked instruments, by lab and then by name. Sorting whole names would put "north-east/w"
// before "north/w".
pub fn Report.list(self, cluster: Cluster) -> Text {
  if @announcement is none { panic("a run ends only after completion") }
  var instruments = @rechecks.map(((_, instrument)) => instrument), text = ""
  instruments.sort_by(each => (@register.lab_name(each.lab), @register.name(each)))
  for instrument in instruments { text.add("{@row(cluster, instrument)}\n") }
  text
}

// The day is the one that the lab ends with, since an earlier one may come after the recheck.
fn Report.row(self, cluster: Cluster, instrument: Instrument) -> Text {
  @describe_suspect(instrument, cluster.day_of(instrument))
}

fn Report.describe(self, event: Event) -> Text {
  match event {
    :sent(message) => "sent {@describe_message(message)}"
    :retried(notice) => "retried {@describe_message(:notice(notice))}"
    :lost(message) => "lost {@describe_message(message)}"
    :repeated(message) => "repeated {@describe_message(message)}"
    :received(message) => "received {@describe_message(message)}"
    :took_parent(notice) =>
      "{@register.lab_name(notice.to)} took {@register.lab_name(notice.suspect.lab)} as its parent"
    :rechecked(instrument) => "rechecked {@register.full_name(instrument)}"
    :announced(lab) => "{@register.lab_name(lab)} announced completion"
    :crashed(lab, :before_saving) => "{@register.lab_name(lab)} crashed before saving"
    :crashed(lab, :after_saving) => "{@register.lab_name(lab)} crashed after saving"
    :interrupted(instrument) => "interrupted the recheck of {@register.full_name(instrument)}"
    :restarted(lab) => "{@register.lab_name(lab)} restarted"
  }
}

fn Report.describe_message(self, message: Message) -> Text {
  (kind, notice) = match message {
    :notice(sent) => ("notice to", sent)
    :ack(answered) => ("ack from", answered)
  }

  suspect = @describe_suspect(notice.suspect, notice.since)
  "{kind} {@register.lab_name(notice.to)} about {suspect}"
}

fn Report.describe_suspect(self, suspect: Instrument, since: Day) -> Text {
  @scope.describe_suspect(@register.full_name(suspect), since)
}

fn seconds(time: Duration) -> Text { "{time.ms() / 1000}.{(time.ms() % 1000).zero_pad(3)}s" }
