// Where the judge's answers contradict her marks. A flag is never stored, so it can't be dismissed
// or left behind: it's there just while the contradiction is.
import ./marks { Criterion }
import ./ranking { Placing }
import ./sheet { Answer, Cell, Id, OrderedPair, Pair, Project, Sheet, Totals }

// Her answer about two projects that are in the order of the morning.
pub type Stronger = earlier | later | too_close

// The same answer, as the sheet has it for `OrderedPair.unordered`.
pub fn Stronger.unordered(self) -> Answer {
  match self {
    :earlier => :first
    :later => :second
    :too_close => :too_close
  }
}

// The reverse of that.
table ordered(answer: Answer) -> Stronger {
  :first     => :earlier
  :second    => :later
  :too_close => :too_close
}

pub data Comparison {
  key pair: OrderedPair,
  earlier: Project,
  later: Project,
  answer: Stronger?,
  kept_totals: Totals?,
}

pub data Preference { preferred: Project, other: Project }

// The two projects are in the present order of the morning, whichever way round they're named.
pub fn comparison(sheet: Sheet, named: Pair) -> Comparison? {
  claim (result is none)
    == not (sheet.projects.has(named.first) and sheet.projects.has(named.second))
  claim if result is some(found) {
    found.pair == sheet.in_order(named) and is_from(sheet, found)
  }

  pair = sheet.in_order(named)
  earlier = try sheet.projects.get(pair.earlier)
  later = try sheet.projects.get(pair.later)
  Comparison {
    pair,
    earlier,
    later,
    answer: sheet.answer_to(pair.unordered()).map(ordered),
    kept_totals: sheet.kept_totals.get(pair),
  }
}

pub fn Comparison.preference(self) -> Preference? {
  claim (result is none) == (@answer is none or @answer == :too_close)
  claim if @answer == :earlier { result?.preferred == @earlier and result?.other == @later }
  claim if @answer == :later { result?.preferred == @later and result?.other == @earlier }

  match try @answer {
    :earlier => Preference { preferred: @earlier, other: @later }
    :later => Preference { preferred: @later, other: @earlier }
    :too_close => none
  }
}

pub fn Comparison.is_flagged(self) -> Bool {
  @preference() is some(choice) and not choice.preferred.marks.outscores(choice.other.marks)
}

pub fn Comparison.has_withdrawn(self) -> Bool { @earlier.is_withdrawn or @later.is_withdrawn }

// Whether this criterion should stand out in both projects.
pub fn Comparison.disputes(self, criterion: Criterion) -> Bool {
  spec ours = @earlier.marks.get(criterion)
  spec theirs = @later.marks.get(criterion)
  claim result == (@is_flagged() and ours is not none and theirs is not none and ours != theirs)

  @is_flagged() and @earlier.marks.differs_from(@later.marks, criterion)
}

// These are in the order that she first answered them.
pub fn answered(sheet: Sheet) -> List<Comparison> {
  claim every pair: OrderedPair {
    result.any(each => each.pair == pair) == sheet.answered_pairs().has(pair)
  }

  claim every each in result { is_from(sheet, each) }

  sheet.answered_pairs().filter_map(pair => comparison(sheet, pair.unordered()))
}

pub fn raised(sheet: Sheet) -> List<Comparison> {
  // A flag stays exactly as long as the project she preferred fails to outscore the other.
  claim every pair: OrderedPair {
    result.any(flag => flag.pair == pair)
      == (sheet.in_order(pair.unordered()) == pair and is_contradicted(sheet, pair.unordered()))
  }

  claim every flag in result { is_from(sheet, flag) and flag.is_flagged() }

  answered(sheet).filter(each => each.is_flagged())
}

// A flag that she has to settle, and the number that its two rows carry.
pub data Unsettled { number: Int, flag: Comparison }

// A flag about a withdrawn project stays up like any other, but she needn't settle it.
pub fn to_settle(sheet: Sheet) -> List<Unsettled> {
  claim every pair: OrderedPair {
    result.any(each => each.flag.pair == pair)
      == (sheet.in_order(pair.unordered()) == pair
        and is_contradicted(sheet, pair.unordered())
        and not sheet.is_withdrawn(pair.earlier)
        and not sheet.is_withdrawn(pair.later))
  }

  open_flags = raised(sheet)
  var unsettled = List<Unsettled>()
  for i, flag in open_flags {
    invariant every pair: OrderedPair {
      unsettled.any(each => each.flag.pair == pair)
        == open_flags[..i].any(each => each.pair == pair and not each.has_withdrawn())
    }

    if not flag.has_withdrawn() { unsettled.push(Unsettled { number: i + 1, flag }) }
  }

  unsettled
}

// Flags are numbered from 1, and a project carries the number of each one that it's in.
pub fn numbers_on(open_flags: [Comparison], id: Id) -> List<Int> {
  claim every number: Int {
    result.has(number) == (1 <= number <= open_flags.size and open_flags[number - 1].pair.has(id))
  }

  var numbers = List<Int>()
  for i, flag in open_flags {
    if flag.pair.has(id) { numbers.push(i + 1) }
  }

  numbers
}

pub fn stands_out(open_flags: [Comparison], cell: Cell) -> Bool {
  open_flags.any(flag => flag.pair.has(cell.id) and flag.disputes(cell.criterion))
}

// A project can be in several flags, and a mark stands out if it differs in any of them.
pub proof fn every_flag_picks_out_its_marks(sheet: Sheet, cell: Cell) {
  claim stands_out(raised(sheet), cell) == any pair: Pair {
    pair.has(cell.id) and is_contradicted(sheet, pair) and marks_differ(sheet, pair, cell.criterion)
  }

  prove every pair: Pair {
    if is_contradicted(sheet, pair) { raised(sheet).any(flag => flag.pair == sheet.in_order(pair)) }
  } by {
    ordering_keeps_a_contradiction(sheet, pair)
  }
}

// The panel that shows two projects side by side gives the same verdict as the grid's flags.
pub proof fn verdict_agrees_with_flags(sheet: Sheet, shown: Comparison) {
  require is_from(sheet, shown)

  claim shown.is_flagged() == is_contradicted(sheet, shown.pair.unordered())
}

// The harm that flags are there to prevent: with none to settle, she can't hand in a ranking that
// puts a project she preferred behind the other, or level with it.
pub proof fn unflagged_ranking_respects_her(sheet: Sheet, one: Placing, other: Placing) {
  require to_settle(sheet).is_empty()
  require ranking.placings(sheet).has(one) and ranking.placings(sheet).has(other)

  spec pair = Pair(one.project.id, other.project.id)
  spec answer = sheet.answer_to(pair)
  claim if answer == :first { one.place < other.place }
  claim if answer == :second { other.place < one.place }

  proof ordering_keeps_a_contradiction(sheet, pair)
  prove not is_contradicted(sheet, pair)
}

// Flags are about ordered pairs, and the claims above are about pairs that are named either way.
proof fn ordering_keeps_a_contradiction(sheet: Sheet, pair: Pair) {
  spec in_order = sheet.in_order(pair)
  claim sheet.in_order(in_order.unordered()) == in_order
  claim is_contradicted(sheet, in_order.unordered()) == is_contradicted(sheet, pair)
}

// It carries its own pair's projects, answer and kept totals, as they are on the sheet.
spec fn is_from(sheet: Sheet, compared: Comparison) -> Bool {
  sheet.projects.get(compared.pair.earlier) == compared.earlier
    and sheet.projects.get(compared.pair.later) == compared.later
    and sheet.answer_to(compared.pair.unordered()) == compared.answer?.unordered()
    and sheet.kept_totals.get(compared.pair) == compared.kept_totals
}

spec fn is_contradicted(sheet: Sheet, pair: Pair) -> Bool {
  match sheet.answer_to(pair) {
    some(:first) => fails_to_outscore(sheet, pair.first, pair.second)
    some(:second) => fails_to_outscore(sheet, pair.second, pair.first)
    else => false
  }
}

spec fn fails_to_outscore(sheet: Sheet, preferred: Id, other: Id) -> Bool {
  match (sheet.marks_of(preferred)?.total(), sheet.marks_of(other)?.total()) {
    (some(ours), some(theirs)) => ours <= theirs
    else => true
  }
}

spec fn marks_differ(sheet: Sheet, pair: Pair, criterion: Criterion) -> Bool {
  ours = sheet.marks_of(pair.first)?.get(criterion) else return false
  theirs = sheet.marks_of(pair.second)?.get(criterion) else return false
  ours != theirs
}
