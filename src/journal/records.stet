// What the journal saves. Worked-out values are saved beside the measurements, so that a later
// change to the arithmetic can't alter what was reported.
pub module

import bytes { Bytes }
import unicode
import statistics/grubbs { Screening }
import statistics/titration { Blank, Concentration, EquivalentMass, Micrograms, Microlitres }

// Text that an analyst types. It's one line, so that it can't pose as another entry in an audit.
pub type Label = Text where is_label(it), "has to be one line of text that isn't blank"

pub fn is_label(text: Str) -> Bool {
  not unicode.trim(text).is_empty() and text.chars.all(each => not each.is_unsafe_to_print())
}

// A label that's being entered. Saved ones stay Labels, since an older journal may hold text that's
// all invisible, and that may be a titrant's name.
pub type NewLabel = Label where is_visible(it), "has to be one line of text that isn't blank"

pub fn is_visible(text: Str) -> Bool {
  text.chars.any(each => not each.is_space() and not unicode.is_default_ignorable(each))
}

// An analyst and the code both know an entry by its number, which counts from 1 for each titrant.
// This may be any Int, since a request can give a number that no entry has.
pub type EntryNumber = Int

// A primary standard, such as potassium hydrogen phthalate.
pub data Standard { name: Label, equivalent_mass: EquivalentMass }

// What the analyst typed, if a blank was run. It's kept for the audit, and the entry's own `volume`
// is the net one, from which everything is worked out.
pub data Blanked { reading: Microlitres, blank: Blank }

pub data Weighing {
  mass: Micrograms,
  volume: Microlitres,
  blanked: Blanked?,
  concentration: Concentration,
}

// `concentration` is the one that was in force when the assay was logged.
pub data Assay {
  sample: Label,
  volume: Microlitres,
  blanked: Blanked?,
  concentration: Concentration,
}

// The concentration that an assay should have used. The assay's own entry stays as it was.
pub data Correction { assay: EntryNumber, concentration: Concentration }

// Its replicates and assays are known by the numbers of their entries.
pub data Standardization {
  concentration: Concentration,
  screening: Screening,
  corrections: List<Correction>,
}

// An assay that's left with no correction. It's suspect if the standardization that it used was
// withdrawn, by this entry or an earlier one.
pub data Uncorrected { assay: EntryNumber, is_suspect: Bool }

// `entry` is the one that no longer stands. The assays that this affects are either all corrected
// afresh or all left uncorrected, so at most one of the lists has any.
pub data Withdrawal {
  entry: EntryNumber,
  reason: Label,
  corrections: List<Correction>,
  uncorrected: List<Uncorrected>,
}

pub type Event =
  | weighed(Weighing)
  | standardized(Standardization)
  | assayed(Assay)
  | voided(replicate: EntryNumber, reason: Label)
  | withdrew(Withdrawal)

pub fn Event.corrections(self) -> [Correction] {
  match self {
    :standardized(standardization) => standardization.corrections
    :withdrew(withdrawal) => withdrawal.corrections
    :weighed(_) | :assayed(_) | :voided(_, _) => []
  }
}

// `at` is when the work was done. `entered` is when it was recorded, which may be later.
pub data Entry { at: Moment, entered: Moment, event: Event }

// Each command that changes the journal saves one record, and so is kept whole or not at all.
pub type Record = added(titrant: Label, standard: Standard) | logged(titrant: Label, entry: Entry)

pub Record is Bytes { is_saved = true }
