import bytes
import statistics/grubbs { Replicate }
import statistics/titration { MolesPerLitre }
import ./records { Event }

const phthalate = Standard { name: "KHP", equivalent_mass: 204.2212 }

test "a titrant is added once, before anything is logged against it" {
  var journal = Journal()
  now = Moment.epoch()
  expect journal.log("NaOH", :weigh(1, 1), now, now) fails NameError.unknown("NaOH")
  expect journal.apply(journal.add("NaOH", phthalate))
  expect journal.add("NaOH", phthalate) fails NameError.taken("NaOH")
  expect journal.apply(journal.log("NaOH", :weigh(1, 1), now, now))
  expect journal.titrant("NaOH").entries.size == 1
}

test "a record that can't follow the others isn't applied" {
  var journal = Journal()
  added = journal.add("NaOH", phthalate)
  expect journal.apply(added) and not journal.apply(added)

  now = Moment.from_seconds(100)
  early = journal.log("NaOH", :weigh(1, 1), now - 1s, now)
  expect journal.apply(journal.log("NaOH", :weigh(1, 1), now, now))
  expect not journal.apply(early)

  var empty = Journal()
  expect not empty.apply(early)
}

test "a label is one line that isn't blank" {
  expect records.is_label("NaOH 0.1 M, lot µ7")
  expect not records.is_label(each("", " ", "\u{a0}", "a\nb", "a\tb", "\u{1b}[2J", "a\u{202e}b"))
}

// What a reader takes for one letter, and the ways to type it.
table Letter       | spellings: List<Text> {
  e                | ["e", "E"]
  e_acute          | ["\u{e9}", "\u{c9}", "e\u{301}", "E\u{301}"]
  e_with_two_marks | ["\u{1ec7}", "\u{ca}\u{323}", "e\u{323}\u{302}", "E\u{302}\u{323}"]
  a_ring           | ["\u{e5}", "\u{212b}", "A\u{30a}"]
  sharp_s          | ["\u{df}", "\u{1e9e}", "SS"]
  sigma            | ["\u{3c3}", "\u{3c2}", "\u{3a3}"]
  two              | ["2"]
  subscript_two    | ["\u{2082}"]
  joined           | ["mn", "Mn"]
  spaced           | ["m n", "M N"]
}

const spaces = " \u{a0}\u{2003}\u{3000}"
const invisibles = "\u{ad}\u{34f}\u{180e}\u{200b}\u{200d}\u{2060}\u{3164}\u{fe0f}\u{feff}\u{e0001}"

// One way to type a name. Each number chooses from a list, counting around it.
data Typing {
  spellings: [u8; 3],
  leading: List<u8>,
  trailing: List<u8>,
  hidden: List<(u8, u8)>,  // Each has a position and an invisible character.
}

fn pick(choices: Str, choice: u8) -> Char {
  choices.char_list()[Int(choice) % choices.char_count()]
}

fn Typing.of(self, letters: [Letter; 3]) -> Label {
  var chars = @leading.map(choice => pick(spaces, choice))
  for at, letter in letters {
    chars += letter.spellings[Int(@spellings[at]) % letter.spellings.size].char_list()
  }

  chars += @trailing.map(choice => pick(spaces, choice))
  for (at, choice) in @hidden {
    chars.insert(Int(at) % (chars.size + 1), pick(invisibles, choice))
  }

  chars.map(char => "{char}").join("")
}

test "a name is refused just when a titrant's has the same letters, however each is typed" (
  letters: [Letter; 3],
  first: Typing,
  second: Typing,
  changed: u8,
) {
  var journal = Journal()
  for name in ["before", first.of(letters), "after"] {
    expect journal.apply(journal.add(name, phthalate))
  }

  for letter in Letter.all {
    var others = letters
    others[Int(changed) % 3] = letter
    name = second.of(others)
    if others == letters {
      expect journal.add(name, phthalate) fails NameError(_)
    } else {
      expect journal.add(name, phthalate) == :added(name, phthalate)
    }
  }
}

// The rest of this file compares the journal with a plain model of the spec. The model leaves the
// choice of outliers to grubbs.screen, since grubbs.tests checks that.
type Name = acid | base
type Minutes = Int where 0 <= it <= 3

type Action =
  | weigh(u8)
  | void_oldest
  | void(Back)
  | assay
  | weigh_three_and_standardize(u8, u8, u8)
  | start_over_and_standardize(size: u8, offsets: [u8; 3])  // These are at most 2.55% apart.

type Back = Int where -1 <= it <= 6  // This counts back from the latest entry, of whatever kind.
data Step { name: Name, wait: Minutes, action: Action }

data ModelAssay { number: Int, minute: Int, original: Int, corrected: Int? = none }

// Concentrations are in units of 10⁻⁸ mol/L.
data Model {
  entry_count: Int = 0,
  waiting: List<(Int, Int)> = [],  // Each has its number and its concentration.
  latest: (Int, Int)? = none,      // This has its minute and its concentration.
  assays: List<ModelAssay> = [],
}

fn nearest(dividend: Int, divisor: Int) -> Int {
  dividend.mul_div(1, divisor, :half_even) else panic("the divisor is positive")
}

// Logs a request by way of its saved bytes, or returns none if it's refused.
fn Journal.try_log(edit self, name: Label, minute: Int, request: Request) -> Event? {
  at = Moment.from_seconds(minute * 60)
  record = @log(name, request, at, at) catch _ { return none }
  expect @apply(bytes.try_decode<Record>(bytes.encode(record)) else panic("it reads back"))
  @titrant(name).entries.last()?.event
}

fn Model.weigh(edit self, edit real: Journal, name: Label, minute: Int, mass: Int) {
  expect (real.try_log(name, minute, :weigh(mass, 1000)) is not none) == (mass > 0)
  if mass == 0 { return }
  @entry_count += 1
  @waiting.push((@entry_count, nearest(mass * 100_000_000 * 10_000, 2_042_212 * 1000)))
}

fn Model.void(edit self, edit real: Journal, name: Label, minute: Int, number: Int) {
  event = real.try_log(name, minute, :void(number, "typo"))
  position = @waiting.find_where(((waiting, _)) => waiting == number)
  expect (event is none) == (position is none)
  _ = @waiting.remove(position else return)
  @entry_count += 1
}

fn Model.standardize(edit self, edit real: Journal, name: Label, minute: Int) {
  event = real.try_log(name, minute, :standardize)
  if @waiting.size < 3 or (@latest is some((then, _)) and then == minute) {
    expect event is none
    return
  }

  screening = grubbs.screen(@waiting.map(((number, units)) => Replicate {
    number,
    concentration: MolesPerLitre.units(units),
  }))

  var kept = copy @waiting
  for pass in screening.passes {
    expect pass.size == kept.size
    if pass.verdict is :dropped { kept.retain(((number, _)) => number != pass.suspect.number) }
  }

  values = kept.map(((_, units)) => units).sorted()
  mean = nearest(values.sum(), values.size)
  if values[values.size - 1] - values[0] > mean / 50 {
    expect event is none
    return
  }

  some(:standardized(new)) = event else panic("it should have been accepted")
  expect new.screening == screening and new.concentration.units == mean
  if @latest is some((then, was)) {
    for edit assay in @assays {
      if assay.corrected is not none { continue }
      span = minute - then
      assay.corrected = nearest(was * span + (mean - was) * (assay.minute - then), span)
    }
  }

  @entry_count += 1
  @waiting.clear()
  @latest = (minute, mean)
}

fn Model.act(edit self, edit real: Journal, name: Label, minute: Int, action: Action) {
  match action {
    :weigh(size) => @weigh(edit real, name, minute, Int(size) * size)
    :void_oldest => @void(edit real, name, minute, @waiting.first()?.0 else @entry_count)
    :void(back) => @void(edit real, name, minute, @entry_count - back)
    :assay => {
      expect (real.try_log(name, minute, :assay("sample", 100)) is none) == (@latest is none)
      (_, original) = @latest else return
      @entry_count += 1
      @assays.push(ModelAssay { number: @entry_count, minute, original })
    }
    :weigh_three_and_standardize(first, second, third) => {
      for size in [first, second, third] { @weigh(edit real, name, minute, Int(size) * size) }
      @standardize(edit real, name, minute)
    }
    :start_over_and_standardize(size, offsets) => {
      for (number, _) in copy @waiting { @void(edit real, name, minute, number) }
      for offset in offsets {
        @weigh(edit real, name, minute, (Int(size) + 1) * (10_000 + Int(offset)))
      }

      @standardize(edit real, name, minute)
    }
  }
}

test "the journal agrees with a plain model" (steps: List<Step>) {
  var real = Journal(), models = [Model {}, Model {}], minute = 0
  for name in Name.all { expect real.apply(real.add(name.name, phthalate)) }
  for step in steps {
    minute += step.wait
    models[Int(step.name)].act(edit real, step.name.name, minute, step.action)
  }

  for name in Name.all {
    model = models[Int(name)]
    titrant = real.titrant(name.name)
    corrected = titrant.corrected_concentrations()
    expect titrant.entries.size == model.entry_count
    expect titrant.waiting_replicates().map(each => (each.number, each.concentration.units))
      == model.waiting
    expect corrected.size == model.assays.count(assay => assay.corrected is not none)
    for assay in model.assays {
      expect titrant.entries[assay.number - 1].event is :assayed(logged)
        and logged.concentration.units == assay.original
      expect corrected.get(assay.number)?.units == assay.corrected
    }
  }
}
