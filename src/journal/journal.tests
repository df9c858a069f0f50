import bytes
import statistics/grubbs { Replicate }
import statistics/titration { MolesPerLitre }
import ./records { Blanked, Correction, Event }
import ./titrants { Warning }

const phthalate = Standard { name: "KHP", equivalent_mass: 204.2212 }

test "a titrant is added once, before anything is logged against it" {
  var journal = Journal()
  now = Moment.epoch()
  expect journal.log("NaOH", :weigh(1, 1, none), now, now) fails NameError.unknown("NaOH")
  expect journal.apply(journal.add("NaOH", phthalate))
  expect journal.add("NaOH", phthalate) fails NameError.taken("NaOH")
  expect journal.apply(journal.log("NaOH", :weigh(1, 1, none), now, now))
  expect journal.titrant("NaOH").entries.size == 1
}

test "a record that can't follow the others isn't applied" {
  var journal = Journal()
  added = journal.add("NaOH", phthalate)
  expect journal.apply(added) and not journal.apply(added)

  now = Moment.from_seconds(100)
  early = journal.log("NaOH", :weigh(1, 1, none), now - 1s, now)
  expect journal.apply(journal.log("NaOH", :weigh(1, 1, none), now, now))
  expect not journal.apply(early)

  var empty = Journal()
  expect not empty.apply(early)
}

test "a label is one line that isn't blank" {
  expect records.is_label("NaOH 0.1 M, lot µ7")
  expect not records.is_label(each("", " ", "\u{a0}", "a\nb", "a\tb", "\u{1b}[2J", "a\u{202e}b"))
}

// What a reader takes for one letter, and the ways to type it.
table Letter       | spellings: List<Text> {
  e                | ["e", "E"]
  e_acute          | ["\u{e9}", "\u{c9}", "e\u{301}", "E\u{301}"]
  e_with_two_marks | ["\u{1ec7}", "\u{ca}\u{323}", "e\u{323}\u{302}", "E\u{302}\u{323}"]
  a_ring           | ["\u{e5}", "\u{212b}", "A\u{30a}"]
  sharp_s          | ["\u{df}", "\u{1e9e}", "SS"]
  sigma            | ["\u{3c3}", "\u{3c2}", "\u{3a3}"]
  two              | ["2"]
  subscript_two    | ["\u{2082}"]
  joined           | ["mn", "Mn"]
  spaced           | ["m n", "M N"]
}

const spaces = " \u{a0}\u{2003}\u{3000}"
const invisibles = "\u{ad}\u{34f}\u{180e}\u{200b}\u{200d}\u{2060}\u{3164}\u{fe0f}\u{feff}\u{e0001}"

// One way to type a name. Each number chooses from a list, counting around it.
data Typing {
  spellings: [u8; 3],
  leading: List<u8>,
  trailing: List<u8>,
  hidden: List<(u8, u8)>,  // Each has a position and an invisible character.
}

fn pick(choices: Str, choice: u8) -> Char {
  choices.char_list()[Int(choice) % choices.char_count()]
}

fn Typing.of(self, letters: [Letter; 3]) -> Label {
  var chars = @leading.map(choice => pick(spaces, choice))
  for at, letter in letters {
    chars += letter.spellings[Int(@spellings[at]) % letter.spellings.size].char_list()
  }

  chars += @trailing.map(choice => pick(spaces, choice))
  for (at, choice) in @hidden {
    chars.insert(Int(at) % (chars.size + 1), pick(invisibles, choice))
  }

  chars.map(char => "{char}").join("")
}

test "a name is refused just when a titrant's has the same letters, however each is typed" (
  letters: [Letter; 3],
  first: Typing,
  second: Typing,
  changed: u8,
) {
  var journal = Journal()
  for name in ["before", first.of(letters), "after"] {
    expect journal.apply(journal.add(name, phthalate))
  }

  for letter in Letter.all {
    var others = letters
    others[Int(changed) % 3] = letter
    name = second.of(others)
    if others == letters {
      expect journal.add(name, phthalate) fails NameError(_)
    } else {
      expect journal.add(name, phthalate) == :added(name, phthalate)
    }
  }
}

// The rest of this file compares the journal with a plain model of the spec. The model leaves the
// choice of outliers to grubbs.screen, since grubbs.tests checks that.
type Name = acid | base
type Minutes = Int where 0 <= it <= 3

type Action =
  | weigh(u8)
  | weigh_with_blank(size: u8, reading: Volume, blank: Volume)
  | weigh_again(choice: u8, blank: Volume?)  // This may be of one that was voided or used.
  | void_oldest
  | void(Back)
  | assay
  | assay_with_blank(reading: Volume, blank: Volume)
  | withdraw(Back)
  | withdraw_assay(choice: u8)
  | withdraw_standardization(choice: u8)
  | weigh_three_and_standardize(u8, u8, u8)
  | start_over_and_standardize(size: u8, offsets: [u8; 3])  // These are at most 2.55% apart.

type Volume = Int where -2 <= it <= 20  // This is small, so that a blank often equals its reading.
type Back = Int where -1 <= it <= 6     // This counts back from the latest entry, of whatever kind.
data Step { name: Name, wait: Minutes, action: Action }

data ModelWeighing { number: Int, minute: Int, mass: Int, net: Int }
data ModelStandardization { number: Int, minute: Int, mean: Int }
data ModelAssay { number: Int, minute: Int, used: ModelStandardization, stands: Bool = true }

// Concentrations are in units of 10⁻⁸ mol/L.
data Model {
  entry_count: Int = 0,
  weighings: List<ModelWeighing> = [],
  waiting: List<(Int, Int)> = [],  // Each has its number and its concentration.
  standing: List<ModelStandardization> = [],
  assays: List<ModelAssay> = [],
}

fn nearest(dividend: Int, divisor: Int) -> Int {
  dividend.mul_div(1, divisor, :half_even) else panic("the divisor is positive")
}

// The nearest standing standardizations before and after the entry with this number.
fn Model.neighbors(self, number: Int) -> (ModelStandardization?, ModelStandardization?) {
  (
    @standing.last_where(each => each.number < number),
    @standing.first_where(each => each.number > number),
  )
}

// The model keeps no corrections, and works each one out from what stands now.
fn Model.corrected(self, assay: ModelAssay) -> Int? {
  if not assay.stands { return none }
  (some(earlier), some(later)) = @neighbors(assay.number) else return none
  span = later.minute - earlier.minute
  nearest(earlier.mean * span + (later.mean - earlier.mean) * (assay.minute - earlier.minute), span)
}

fn Model.is_suspect(self, assay: ModelAssay) -> Bool { not @standing.has(assay.used) }

// The standing assays that lie in the same gap between standing standardizations as this entry.
fn Model.assays_around(self, number: Int) -> List<ModelAssay> {
  @assays.filter(assay => assay.stands and @neighbors(assay.number) == @neighbors(number))
}

fn Model.expect_corrections(self, corrections: [Correction], assays: [ModelAssay]) {
  expect corrections.map(each => (each.assay, each.concentration.units))
    == assays.filter_map(assay => @corrected(assay).map(units => (assay.number, units)))
}

// Logs a request by way of its saved bytes, or returns none if it's refused.
fn Journal.try_log(edit self, name: Label, minute: Int, request: Request) -> Event? {
  at = Moment.from_seconds(minute * 60)
  record = @log(name, request, at, at) catch _ { return none }
  expect @apply(bytes.try_decode<Record>(bytes.encode(record)) else panic("it reads back"))
  @titrant(name).entries.last()?.event
}

fn as_typed(blanked: Blanked?) -> (Int, Int)? {
  blanked.map(each => (Int(each.reading), Int(each.blank)))
}

fn Model.weigh(
  edit self,
  edit real: Journal,
  name: Label,
  minute: Int,
  mass: Int,
  reading: Int = 1000,
  blank: Int? = none,
) {
  event = real.try_log(name, minute, :weigh(mass, reading, blank))
  net = reading - (blank else 0)
  alike = @weighings.filter(
    each => each.mass == mass
      and each.net == net
      and @waiting.any(((number, _)) => number == each.number)
  )
  if mass == 0 or (blank else 0) < 0 or net <= 0 or alike.any(each => each.minute == minute) {
    expect event is none
    return
  }

  some(:weighed(weighing)) = event else panic("it should have been accepted")
  expect Int(weighing.volume) == net
    and as_typed(weighing.blanked) == blank.map(each => (reading, each))
  @entry_count += 1
  expect real.titrant(name).warning() == alike.last().map(each => Warning.like_waiting(each.number))
  @weighings.push(ModelWeighing { number: @entry_count, minute, mass, net })
  @waiting.push((@entry_count, nearest(mass * 100_000_000 * 10_000, 2_042_212 * net)))
}

fn Model.assay(edit self, edit real: Journal, name: Label, minute: Int, reading: Int, blank: Int?) {
  event = real.try_log(name, minute, :assay("sample", reading, blank))
  net = reading - (blank else 0)
  if @standing.is_empty() or (blank else 0) < 0 or net <= 0 {
    expect event is none
    return
  }

  some(:assayed(assay)) = event else panic("it should have been accepted")
  expect Int(assay.volume) == net and as_typed(assay.blanked) == blank.map(each => (reading, each))
  @entry_count += 1
  @assays.push(ModelAssay { number: @entry_count, minute, used: @standing[@standing.size - 1] })
}

fn Model.void(edit self, edit real: Journal, name: Label, minute: Int, number: Int) {
  event = real.try_log(name, minute, :void(number, "typo"))
  position = @waiting.find_where(((waiting, _)) => waiting == number)
  expect (event is none) == (position is none)
  _ = @waiting.remove(position else return)
  @entry_count += 1
}

fn Model.standardize(edit self, edit real: Journal, name: Label, minute: Int) {
  event = real.try_log(name, minute, :standardize)
  if @waiting.size < 3 or @standing.last()?.minute == minute {
    expect event is none
    return
  }

  screening = grubbs.screen(@waiting.map(((number, units)) => Replicate {
    number,
    concentration: MolesPerLitre.units(units),
  }))

  var kept = copy @waiting
  for pass in screening.passes {
    expect pass.size == kept.size
    if pass.verdict is :dropped { kept.retain(((number, _)) => number != pass.suspect.number) }
  }

  values = kept.map(((_, units)) => units).sorted()
  mean = nearest(values.sum(), values.size)
  if values[values.size - 1] - values[0] > mean / 50 {
    expect event is none
    return
  }

  some(:standardized(new)) = event else panic("it should have been accepted")
  expect new.screening == screening and new.concentration.units == mean

  @entry_count += 1
  @waiting.clear()
  since_previous = @assays_around(@entry_count)
  @standing.push(ModelStandardization { number: @entry_count, minute, mean })
  @expect_corrections(new.corrections, since_previous)
}

fn Model.withdraw(edit self, edit real: Journal, name: Label, minute: Int, number: Int) {
  event = real.try_log(name, minute, :withdraw(number, "damp"))
  var affected = List<ModelAssay>()
  if @assays.find_where(assay => assay.stands and assay.number == number) is some(at) {
    @assays[at].stands = false
  } else if @standing.find_where(each => each.number == number) is some(at) {
    _ = @standing.remove(at)
    affected = @assays_around(number)
  } else {
    expect event is none
    return
  }

  some(:withdrew(withdrawal)) = event else panic("it should have been accepted")
  @entry_count += 1
  @expect_corrections(withdrawal.corrections, affected)
  affected.retain(assay => @corrected(assay) is none)
  expect withdrawal.uncorrected.map(each => (each.assay, each.is_suspect))
    == affected.map(assay => (assay.number, @is_suspect(assay)))
}

fn Model.act(edit self, edit real: Journal, name: Label, minute: Int, action: Action) {
  match action {
    :weigh(size) => @weigh(edit real, name, minute, Int(size) * size)
    :weigh_with_blank(size, reading, blank) =>
      @weigh(edit real, name, minute, Int(size) * size, reading, blank)
    :weigh_again(choice, blank) => if not @weighings.is_empty() {
      earlier = @weighings[Int(choice) % @weighings.size]
      @weigh(edit real, name, minute, earlier.mass, earlier.net + (blank else 0), blank)
    }
    :void_oldest => @void(edit real, name, minute, @waiting.first()?.0 else @entry_count)
    :void(back) => @void(edit real, name, minute, @entry_count - back)
    :assay => @assay(edit real, name, minute, 100, none)
    :assay_with_blank(reading, blank) => @assay(edit real, name, minute, reading, blank)
    :withdraw(back) => @withdraw(edit real, name, minute, @entry_count - back)
    :withdraw_assay(choice) => if not @assays.is_empty() {
      @withdraw(edit real, name, minute, @assays[Int(choice) % @assays.size].number)
    }
    :withdraw_standardization(choice) => if not @standing.is_empty() {
      @withdraw(edit real, name, minute, @standing[Int(choice) % @standing.size].number)
    }
    :weigh_three_and_standardize(first, second, third) => {
      for size in [first, second, third] { @weigh(edit real, name, minute, Int(size) * size) }
      @standardize(edit real, name, minute)
    }
    :start_over_and_standardize(size, offsets) => {
      for (number, _) in copy @waiting { @void(edit real, name, minute, number) }
      for index, offset in offsets {
        mass = (Int(size) + 1) * (10_000 + Int(offset))
        @weigh(edit real, name, minute, mass * (index + 1), 1000 * (index + 1))
      }

      @standardize(edit real, name, minute)
    }
  }
}

fn Model.expect_same(self, titrant: Titrant) {
  corrected = titrant.corrected_concentrations()
  withdrawn = titrant.withdrawn()
  suspects = titrant.assays_that_used(withdrawn)
  expect titrant.entries.size == @entry_count
  expect titrant.current()?.concentration.units == @standing.last()?.mean
  expect titrant.waiting_replicates().map(each => (each.number, each.concentration.units))
    == @waiting
  expect corrected.size == @assays.count(assay => @corrected(assay) is not none)
  for assay in @assays {
    expect titrant.entry(assay.number).event is :assayed(logged)
      and logged.concentration.units == assay.used.mean
    expect corrected.get(assay.number)?.units == @corrected(assay)
    expect withdrawn.has(assay.number) != assay.stands
    expect suspects.has(assay.number) == @is_suspect(assay)
  }
}

test "the journal agrees with a plain model" (steps: List<Step>) {
  var real = Journal(), models = [Model {}, Model {}], minute = 0
  for name in Name.all { expect real.apply(real.add(name.name, phthalate)) }
  for step in steps {
    minute += step.wait
    models[Int(step.name)].act(edit real, step.name.name, minute, step.action)
  }

  for name in Name.all { models[Int(name)].expect_same(real.titrant(name.name)) }
}

// Drawn steps seldom withdraw from the middle of a history, so this tries every short run.
fn Model.try_every_run(self, real: Journal, minute: Int, steps_left: Int) {
  @expect_same(real.titrant("NaOH"))
  if steps_left == 0 { return }

  var actions: List<Action> = [:assay, :start_over_and_standardize(u8(minute * minute), [0, 0, 0])]
  for choice in 0..@assays.size { actions.push(:withdraw_assay(u8(choice))) }
  for choice in 0..@standing.size { actions.push(:withdraw_standardization(u8(choice))) }
  for action in actions {
    var model = copy self, next = copy real
    model.act(edit next, "NaOH", minute, action)
    if model.entry_count > @entry_count { model.try_every_run(next, minute + 1, steps_left - 1) }
  }
}

test "every order of eight assays, standardizations and withdrawals agrees with the model" {
  var real = Journal()
  expect real.apply(real.add("NaOH", phthalate))
  Model {}.try_every_run(real, minute: 0, steps_left: 8)
}
