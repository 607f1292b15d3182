// The words of the email to a crew member.
import zone { Zone }
import ./diagram { Times }
import ./reporting/short_rest { Change, ShortRest }

// `read_at` is when the rests were read from the diagram.
pub data Letter {
  name: Text,
  amendment_id: Int,
  title: Text,
  read_at: Moment,
  minimum_rest: Duration,
  rests: List<ShortRest>,
}

pub fn Letter.subject(self) -> Text {
  "Your rest is below the minimum: amendment {@amendment_id}, {@title}"
}

pub fn Letter.body(self, local: Zone) -> Text {
  minimum = hours_and_minutes(@minimum_rest)
  """
    Dear {@name},

    Amendment {@amendment_id} ({@title}) leaves you less than the minimum rest of {minimum}.

    {@rests.map(found => describe_rest(local, found)).join("\n\n")}

    Rest is the time that really passes, so it allows for any change of clocks.
    These were your times at {clock_time(local, @read_at)}, when this email was written.
    Please contact your crew planner.

    """
}

fn describe_rest(local: Zone, found: ShortRest) -> Text {
  """
    You have {hours_and_minutes(found.length())} of rest between these duties:
    {describe_change(local, found.last)}
    {describe_change(local, found.next)}
    """
}

fn describe_change(local: Zone, change: Change) -> Text {
  new = span(local, change.new_times)
  was = change.old_times else return "  Duty {change.duty_id}\n    New to your diagram: {new}"
  if was == change.new_times { return "  Duty {change.duty_id}\n    Unchanged: {new}" }
  "  Duty {change.duty_id}\n    Old times: {span(local, was)}\n    New times: {new}"
}

fn span(local: Zone, times: Times) -> Text {
  "{clock_time(local, times.sign_on)} to {clock_time(local, times.sign_off)}"
}

fn clock_time(local: Zone, moment: Moment) -> Text { local.format("%a %-d %b %Y %H:%M %Z", moment) }

fn hours_and_minutes(length: Duration) -> Text {
  minutes = length / 1m
  "{minutes / 60}h {(minutes % 60).zero_pad(2)}m"
}
