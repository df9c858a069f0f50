// The text that the command prints.
import journal { Journal }
import time
import unicode
import journal/records {
  Blanked, Correction, Entry, EntryNumber, Standard, Standardization, Withdrawal,
}
import journal/titrants { Refusal, Titrant, Warning }
import statistics/drift
import statistics/grubbs { Pass }
import statistics/titration { Concentration, Microlitres }

const result_headings: List<Text> = [
  "entry", "time", "sample", "µL", "mol/L", "µmol", "corrected mol/L", "corrected µmol",
]

pub fn heading(name: Str, standard: Standard) -> Text {
  grams = standard.equivalent_mass.text().without_trailing_zeros()
  "{name}, standardized against {standard.name} at {grams} g/mol\n"
}

// Returns a table of the titrants as they stand.
pub fn list(loaded: Journal) -> Text {
  var rows: List<List<Text>> = [["titrant", "mol/L", "standardized", "replicates waiting"]]
  for name, titrant in loaded.titrants {
    waiting = "{titrant.waiting_replicates().size}"
    rows.push(match titrant.current() {
      some(current) => [name, "{current.concentration}", timestamp(current.at), waiting]
      none => [name, "-", "never", waiting]
    })
  }

  unicode.format_table(rows, [])
}

// Returns a table of a titrant's assays, with their original and corrected values side by side.
pub fn results(titrant: Titrant) -> Text {
  claim last unicode.format_table returned table and result == table

  // Below the headings, each assay has one row, in order.
  claim before unicode.format_table(rows, _) {
    assays = assays_before(titrant, titrant.next_number())
    rows.size == 1 + assays.size
      and rows[0] == result_headings
      and every index, assay in assays { shows_assay(rows[index + 1], titrant, assay) }
  }

  corrected = titrant.corrected_concentrations()
  withdrawn = titrant.withdrawn()
  suspects = titrant.assays_that_used(withdrawn)
  var rows: List<List<Text>> = [result_headings]
  for number in 1..titrant.next_number() {
    invariant rows.size == 1 + assays_before(titrant, number).size and rows[0] == result_headings
    invariant every index, assay in assays_before(titrant, number) {
      shows_assay(rows[index + 1], titrant, assay)
    }

    entry = titrant.entry(number)
    :assayed(assay) = entry.event else continue
    var row: List<Text> = ["#{number}", timestamp(entry.at), assay.sample, "{assay.volume}"]
    row += amount_cells(assay.volume, assay.concentration)
    row += if withdrawn.has(number) {
      ["withdrawn", "withdrawn"]
    } else if corrected.get(number) is some(concentration) {
      amount_cells(assay.volume, concentration)
    } else if suspects.has(number) {
      ["suspect", "suspect"]
    } else {
      ["-", "-"]
    }

    rows.push(row)
  }

  unicode.format_table(rows, [:left, :left, :left, :right, :right, :right, :right, :right])
}

spec fn assays_before(titrant: Titrant, end: EntryNumber) -> [EntryNumber] {
  range_list(1, end).filter(number => titrant.event(number) is some(:assayed(_)))
}

spec fn shows_assay(row: [Text], titrant: Titrant, number: EntryNumber) -> Bool {
  some(:assayed(assay)) = titrant.event(number) else return false
  row.size == 8
    and row[0] == "#{number}"
    and row[1] == timestamp(titrant.entry(number).at)
    and row[2] == assay.sample
    and row[3] == "{assay.volume}"
    and shows_amount(row[4], row[5], assay.volume, assay.concentration)
    and shows_correction(row[6], row[7], titrant, number, assay.volume)
}

spec fn shows_correction(
  concentration_cell: Str,
  amount_cell: Str,
  titrant: Titrant,
  number: EntryNumber,
  volume: Microlitres,
) -> Bool {
  if not titrant.is_standing_assay(number) {
    return concentration_cell == "withdrawn" and amount_cell == "withdrawn"
  }

  if titrant.corrected_concentrations().get(number) is some(corrected) {
    return shows_amount(concentration_cell, amount_cell, volume, corrected)
  }

  is_suspect = any source in 1..number {
    titrant.used(source, number) and titrant.is_withdrawn(source)
  }

  amount_cell == concentration_cell
    and concentration_cell == if is_suspect { "suspect" } else { "-" }
}

spec fn shows_amount(
  concentration_cell: Str,
  amount_cell: Str,
  volume: Microlitres,
  concentration: Concentration,
) -> Bool {
  concentration_cell == "{concentration}" and amount_cell == micromoles(volume, concentration)
}

fn amount_cells(volume: Microlitres, concentration: Concentration) -> List<Text> {
  ["{concentration}", micromoles(volume, concentration)]
}

// Returns a titrant's whole history.
pub fn audit(name: Str, titrant: Titrant) -> Text {
  claim every number in 1..titrant.next_number() { result.contains(describe(titrant, number)) }

  var text = heading(name, titrant.standard)
  for number in 1..titrant.next_number() {
    text.add(describe(titrant, number))
    entry = titrant.entry(number)
    if entry.entered != entry.at { text.add("  entered later, at {timestamp(entry.entered)}\n") }
  }

  text
}

// Returns the lines for the entry with this number.
pub fn describe(titrant: Titrant, number: EntryNumber) -> Text {
  require titrant.has_entry(number)

  // A replicate's line and an assay's have the entry's own net volume, reading and blank.
  claim if titrant.entry(number) is Entry { at, event: :weighed(weighing), .. } {
    result.bytes
      == "#{number} {timestamp(at)} replicate: {weighing.mass} µg, ".bytes
        + volume_text(weighing.volume, weighing.blanked)
        + ", {weighing.concentration} mol/L\n".bytes
  }

  claim if titrant.entry(number) is Entry { at, event: :assayed(assay), .. } {
    result.bytes
      == "#{number} {timestamp(at)} assay of {assay.sample}: ".bytes
        + volume_text(assay.volume, assay.blanked)
        + ", {assay.concentration} mol/L, {micromoles(assay.volume, assay.concentration)} µmol\n".bytes
  }

  entry = titrant.entry(number)
  details = match entry.event {
    :weighed(weighing) => {
      volume = describe_volume(weighing.volume, weighing.blanked)
      "replicate: {weighing.mass} µg, {volume}, {weighing.concentration} mol/L\n"
    }
    :voided(replicate, reason) => "voided #{replicate}: {reason}\n"
    :withdrew(withdrawal) => describe_withdrawal(titrant, withdrawal)
    :standardized(standardization) => describe_standardization(titrant, standardization)
    :assayed(assay) => {
      volume = describe_volume(assay.volume, assay.blanked)
      "assay of {assay.sample}: {volume}, {describe_amount(assay.volume, assay.concentration)}\n"
    }
  }

  "#{number} {timestamp(entry.at)} {details}"
}

spec fn volume_text(net: Microlitres, blanked: Blanked?) -> [u8] {
  signed_decimal(Int(net))
    + " µL".bytes
    + if blanked is some(typed) {
      " (read ".bytes
        + signed_decimal(Int(typed.reading))
        + ", blank ".bytes
        + signed_decimal(Int(typed.blank))
        + ")".bytes
    } else {
      []
    }
}

fn describe_volume(net: Microlitres, blanked: Blanked?) -> Text {
  typed = blanked else return "{net} µL"
  "{net} µL (read {typed.reading}, blank {typed.blank})"
}

fn describe_standardization(titrant: Titrant, standardization: Standardization) -> Text {
  kept = standardization.screening.kept.map(replicate => "#{replicate.number}").join(" ")
  var text = "standardized: {standardization.concentration} mol/L, the mean of {kept}\n"
  for pass in standardization.screening.passes { text.add(describe_pass(pass)) }
  for correction in standardization.corrections {
    text.add(describe_correction(titrant, correction))
  }

  text
}

fn describe_withdrawal(titrant: Titrant, withdrawal: Withdrawal) -> Text {
  var text = "withdrew #{withdrawal.entry}: {withdrawal.reason}\n"
  for correction in withdrawal.corrections { text.add(describe_correction(titrant, correction)) }
  for each in withdrawal.uncorrected {
    text.add("  uncorrected #{each.assay}{if each.is_suspect { ", suspect" } else { "" }}\n")
  }

  text
}

fn describe_pass(pass: Pass) -> Text {
  verdict = match pass.verdict {
    :dropped => "dropped"
    :spared => "WARNING: an outlier, but kept to leave three"
    :no_outlier => "no outlier"
  }

  scores = "G = {pass.score} for #{pass.suspect.number}, critical {pass.critical}"
  "  Grubbs's test of {pass.size}: {scores}, {verdict}\n"
}

fn describe_correction(titrant: Titrant, correction: Correction) -> Text {
  // Both amounts come from the assay's net volume.
  claim titrant.entry(correction.assay).event is :assayed(assay) and {
    was = "{assay.concentration} mol/L, {micromoles(assay.volume, assay.concentration)} µmol"
    now =
      "{correction.concentration} mol/L, {micromoles(assay.volume, correction.concentration)} µmol"
    result == "  corrected #{correction.assay} from {was} to {now}\n"
  }

  if not titrant.has_entry(correction.assay) {
    panic("an entry's number comes from its own titrant")
  }

  :assayed(assay) = titrant.entry(correction.assay).event else panic("a correction names an assay")
  original = describe_amount(assay.volume, assay.concentration)
  corrected = describe_amount(assay.volume, correction.concentration)
  "  corrected #{correction.assay} from {original} to {corrected}\n"
}

fn describe_amount(volume: Microlitres, concentration: Concentration) -> Text {
  "{concentration} mol/L, {micromoles(volume, concentration)} µmol"
}

fn micromoles(volume: Microlitres, concentration: Concentration) -> Text {
  spec amount = titration.nanomoles(volume, concentration)
  claim result.bytes == signed_decimal(amount / 1000) + ".".bytes + zero_padded(amount % 1000, 3)

  nanomoles = titration.nanomoles(volume, concentration)
  "{nanomoles / 1000}.{Int(nanomoles % 1000).zero_pad(3)}"
}

pub fn explain(refusal: Refusal) -> Text {
  match refusal {
    :mass_not_positive => "the mass has to be more than zero"
    :volume_not_positive => "the volume has to be more than zero"
    :blank_negative => "the blank can't be negative"
    :blank_not_below_reading => "the blank has to be less than the volume that was read"
    :concentration_out_of_range =>
      "that mass and volume give a concentration too small or too large to record"
    :repeated_weighing(number) =>
      "that repeats #{number}, a waiting replicate with the same mass, net volume and time"
    :not_waiting(number) => "#{number} isn't a replicate that's waiting to be used"
    :not_standing(number) => "#{number} isn't an assay or a standardization that still stands"
    :too_few_replicates(count) => "a standardization needs {grubbs.min_replicates} replicates, and the titrant has {count} waiting"
    :same_time_as_previous => "a standardization has to be later than the previous one"
    :replicates_disagree(kept) => {
      values = kept.map(each => "#{each.number} {each.concentration} mol/L").join(", ")
      "the replicates disagree by more than {grubbs.max_range_percent}% ({values}), so void a mistaken one or weigh another"
    }
    :not_standardized => "the titrant hasn't been standardized yet"
    :in_future => "that time is in the future"
    :before_latest_entry(at) => "that's earlier than the titrant's latest entry, at {timestamp(at)}"
  }
}

pub fn warn(warning: Warning) -> Text {
  match warning {
    :jumped(previous, new) => "WARNING: {new} mol/L differs by more than {drift.jump_percent}% from the previous {previous} mol/L. "
      + "A mistaken standardization can be withdrawn, and a fresh batch needs a name of its own"
    :like_waiting(number) => "WARNING: #{number} is waiting with the same mass and net volume. "
      + "If this one is a repeat, it can be voided"
  }
}

// Leaves off a fraction of a second that's zero.
fn timestamp(at: Moment) -> Text { time.format(at).replace(".000Z", "Z") }
