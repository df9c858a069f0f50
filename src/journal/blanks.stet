// Subtracts a blank from a burette's reading, for a replicate or an assay.
part of titrants

// Returns the net volume, and what it came from if a blank was run.
fn subtract_blank(typed_reading: Int, typed_blank: Int?) -> (Microlitres, Blanked?) {
  reading = Microlitres.of(typed_reading) else fail Refusal.volume_not_positive
  blank = Blank.of(typed_blank else return (reading, none)) else fail Refusal.blank_negative
  net = titration.net_volume(reading, blank) else fail Refusal.blank_not_below_reading
  (net, Blanked { reading, blank })
}

// Whether the reading and the blank are saved as they were typed, and just if a blank was.
spec fn is_as_typed(blanked: Blanked?, reading: Int, blank: Int?) -> Bool {
  saved = blanked else return blank is none
  Int(saved.reading) == reading and blank == Int(saved.blank)
}

// Whether an auditor who checks an entry's figures finds that they add up, and that the blank
// neither added titrant nor took all of it.
spec fn adds_up(net: Microlitres, blanked: Blanked?) -> Bool {
  if blanked is some(saved) {
    Int(net) + Int(saved.blank) == Int(saved.reading) and 0 < Int(net) <= Int(saved.reading)
  }
}
