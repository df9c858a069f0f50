// The text that the command prints.
import time
import journal/records { Entry, Standard }
import journal/titrants { Refusal, Titrant }

pub fn heading(name: Str, standard: Standard) -> Text {
  grams = standard.equivalent_mass.text().without_trailing_zeros()
  "{name}, standardized against {standard.name} at {grams} g/mol\n"
}

// Returns a titrant's whole history.
pub fn audit(name: Str, titrant: Titrant) -> Text {
  var text = heading(name, titrant.standard)
  for position, entry in titrant.entries {
    text.add(describe(titrant, position + 1))
    if entry.entered != entry.at { text.add("  entered later, at {timestamp(entry.entered)}\n") }
  }

  text
}

// Returns the lines for the entry with this number.
pub fn describe(titrant: Titrant, number: Int) -> Text {
  entry = titrant.entries[number - 1]
  details = match entry.event {
    :weighed(weighing) =>
      "replicate: {weighing.mass} µg, {weighing.volume} µL, {weighing.concentration} mol/L\n"
  }

  "#{number} {timestamp(entry.at)} {details}"
}

pub fn explain(refusal: Refusal) -> Text {
  match refusal {
    :mass_not_positive => "the mass has to be more than zero"
    :volume_not_positive => "the volume has to be more than zero"
    :concentration_out_of_range =>
      "that mass and volume give a concentration too small or too large to record"
    :in_future => "that time is in the future"
    :before_latest_entry(at) => "that's earlier than the titrant's latest entry, at {timestamp(at)}"
  }
}

// Leaves off a fraction of a second that's zero.
fn timestamp(at: Moment) -> Text { time.format(at).replace(".000Z", "Z") }
