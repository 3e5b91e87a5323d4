// The judge's score sheet. No other file can write its fields, so every change is one of the
// methods here. The claims below the type say what they all leave alone, even one that's added
// later.
import json { Json }
import ./marks { Criterion, Mark, Marks, Total }

pub type Id = Int

pub const most_prize_places = 10
pub type PrizePlaces = Int where 0 <= it <= most_prize_places

pub data Project {
  key id: Id,
  name: Text,
  note: Text = "",
  marks: Marks = Marks {},
  // When it was finished, counted in projects. Only wiping it takes that away. Unless it's finished
  // now, read this with `Sheet.turn_of`.
  turn: Int? = none,
  // It's out of the running, but keeps its marks, its turn and her answers about it.
  is_withdrawn: Bool = false,
}

pub fn Project.needs_marks(self) -> Bool { not @is_withdrawn and not @marks.is_finished() }

pub data Finished { project: Project, total: Total, turn: Int }

pub fn Project.finished(self) -> Finished? {
  Finished { project: self, total: try @marks.total(), turn: try @turn }
}

// Where one mark is on the sheet.
pub data Cell { id: Id, criterion: Criterion }

// Two projects, named either way round. Which comes first says nothing about the morning.
pub data Pair { first: Id, second: Id }

// Which project of a pair she said was really stronger.
pub type Answer = first | second | too_close

// Saved sheets have these names, though their pairs needn't be in order.
pub Pair is Json {
  first as "earlier"
  second as "later"
}

pub Answer is Json {
  first as "earlier"
  second as "later"
}

// Other claims call `new`, `has` and `unordered`, and would share a slip in one. So each of those
// has a claim of its own.
pub fn Pair.new(first: Id, second: Id) -> Pair {
  claim result.first == first and result.second == second

  Pair { first, second }
}

pub fn Pair.has(self, id: Id) -> Bool {
  claim result == [@first, @second].has(id)

  @first == id or @second == id
}

pub fn Pair.swapped(self) -> Pair { Pair { first: @second, second: @first } }

// The same answer, for the pair when it's named the other way round.
pub fn Answer.swapped(self) -> Answer {
  match self {
    :first => :second
    :second => :first
    :too_close => :too_close
  }
}

spec fn Pair.pick(self, answer: Answer?) -> Id? {
  if answer == :first { @first } else if answer == :second { @second } else { none }
}

// Two projects in the order of the morning. Each has come from `Sheet.in_order`, since no other
// file can build one.
pub type OrderedPair { pub readonly earlier: Id, pub readonly later: Id }

pub OrderedPair is Json

pub fn OrderedPair.unordered(self) -> Pair {
  claim result.first == @earlier and result.second == @later

  Pair { first: @earlier, second: @later }
}

pub fn OrderedPair.has(self, id: Id) -> Bool {
  claim result == @unordered().has(id)

  @earlier == id or @later == id
}

// The totals of an ordered pair's two projects.
pub data Totals { earlier: Total, later: Total }

pub type Sheet {
  pub readonly projects: Map<Id, Project> = Map(),
  // Flags aren't stored. They're worked out from these answers and the marks (flags.stet).
  // A pair is kept as it was named when she first answered, so read one with `answer_to`.
  pub readonly answers: Map<Pair, Answer> = Map(),
  // The totals when she first answered, which drift goes by. Only a wipe could change a pair's
  // order, and that drops them.
  pub readonly kept_totals: Map<OrderedPair, Totals> = Map(),
  pub readonly prize_places: PrizePlaces = 3,
  pub readonly next_id: Id = 1,
  pub readonly next_turn: Int = 1,
}
  claim every id, project in @projects { project.id == id and id < @next_id }
  // Every finished project has a turn, and the next one to finish will come after them all.
  claim every _, project in @projects {
    if project.turn is some(turn) { turn < @next_turn } else { not project.marks.is_finished() }
  }
  claim every pair, _ in @answers { @projects.has(pair.first) and @projects.has(pair.second) }
  // Totals are only kept for an answer about two projects that have their turns in the morning.
  claim every pair, _ in @kept_totals {
    (@answers.has(pair.unordered()) or @answers.has(pair.unordered().swapped()))
      and has_turn(@projects.get(pair.earlier))
      and has_turn(@projects.get(pair.later))
  }
  // No two projects share a turn, so of any two finished ones, just one is the earlier.
  // allow(slow-guard): a sheet holds one judge's projects, which are a few dozen.
  claim every id, project in @projects {
    every other_id, other in @projects {
      id == other_id or project.turn is none or project.turn != other.turn
    }
  }
  // A project whose marks are all blank has no turn. Short of that, no turn ever changes.
  claim every method {
    every id, project in @projects {
      if project.marks == Marks {} {
        @turn_of(id) is none
      } else {
        (old self).turn_of(id) is none or @turn_of(id) == (old self).turn_of(id)
      }
    }
  }
  // Only a mark can give a project its turn.
  claim every method except [set_mark] {
    every id, _ in @projects { @turn_of(id) == (old self).turn_of(id) }
  }
  // No other method changes a mark, and a new project starts blank.
  claim every method except [set_mark] {
    every id, project in @projects { project.marks == ((old self).marks_of(id) else Marks {}) }
  }
  // Her names and words only change when she edits them.
  claim every method except [rename] {
    every id, was in old @projects {
      if @projects.get(id) is some(now) { now.name == was.name }
    }
  }
  claim every method except [set_note] {
    every id, was in old @projects {
      if @projects.get(id) is some(now) { now.note == was.note }
    }
  }
  // Nothing else withdraws a project or brings one back, and a new one is in the running.
  claim every method except [set_withdrawn] {
    every id, project in @projects { project.is_withdrawn == (old self).is_withdrawn(id) }
  }
  claim every method except [remove] {
    every id, _ in old @projects { @projects.has(id) }
  }
  claim every method except [answer, remove] { identical(@answers, old @answers) }
  claim every method except [set_prize_places] { @prize_places == old @prize_places }
  // Two projects that have an answer never get a second one, the other way round.
  claim every method {
    every pair, _ in @answers {
      (old @answers).has(pair) or pair == pair.swapped() or not @answers.has(pair.swapped())
    }
  }
  // Kept totals stay as they are until one of their projects is wiped or removed.
  claim every method {
    every pair, totals in old @kept_totals {
      @kept_totals.get(pair)
        == if @is_wiped_or_gone(pair.earlier) or @is_wiped_or_gone(pair.later) {
          none
        } else {
          totals
        }
    }
  }
  // Only her first answer about a pair keeps any, so nothing brings back those that were dropped.
  claim every method {
    every pair, _ in @kept_totals {
      (old @kept_totals).has(pair) or (old self).answer_to(pair.unordered()) is none
    }
  }

pub Sheet is Json

fn has_turn(project: Project?) -> Bool {
  project is some(found) and found.turn is not none and found.marks != Marks {}
}

spec fn Sheet.is_wiped_or_gone(self, id: Id) -> Bool { (@marks_of(id) else Marks {}) == Marks {} }

pub spec fn Sheet.is_withdrawn(self, id: Id) -> Bool { @projects.get(id)?.is_withdrawn == true }

pub fn Sheet.new() -> Sheet {
  claim result.projects.is_empty() and result.answers.is_empty() and result.prize_places == 3

  Sheet {}
}

pub fn Sheet.names(self) -> List<Text> { @projects.map((_, project) => project.name) }

pub fn Sheet.marks_of(self, id: Id) -> Marks? { @projects.get(id)?.marks }

// The present totals, if both projects are finished.
pub fn Sheet.totals_of(self, pair: OrderedPair) -> Totals? {
  claim match (@marks_of(pair.earlier)?.total(), @marks_of(pair.later)?.total()) {
    (some(first), some(second)) => result?.earlier == first and result?.later == second
    else => result is none
  }

  Totals {
    earlier: try @marks_of(pair.earlier)?.total(),
    later: try @marks_of(pair.later)?.total(),
  }
}

pub spec fn Sheet.mark_at(self, cell: Cell) -> Mark? { @marks_of(cell.id)?.get(cell.criterion) }

// It has all of the other sheet's projects with their marks, and any new ones are blank.
pub spec fn Sheet.keeps_marks_of(self, before: Sheet) -> Bool {
  (every id, _ in before.projects { @projects.has(id) })
    and every id, project in @projects { project.marks == (before.marks_of(id) else Marks {}) }
}

// A wiped project has no turn, even if it was saved with one before wiping took that away.
fn Sheet.turn_of(self, id: Id) -> Int? {
  claim result == if @marks_of(id) == Marks {} { none } else { @projects.get(id)?.turn }

  project = try @projects.get(id)
  if project.marks.is_blank() { none } else { project.turn }
}

// The same two projects, in the present order of the morning. One that has no turn is later than
// all that have one, and two that have none go by their rows.
pub fn Sheet.in_order(self, pair: Pair) -> OrderedPair {
  claim result.unordered() == pair or result.unordered() == pair.swapped()
  claim if @turn_of(result.later) is some(later) {
    @turn_of(result.earlier) is some(earlier) and earlier <= later
  }

  is_in_order = match (@turn_of(pair.first), @turn_of(pair.second)) {
    (some(first), some(second)) => first < second
    (some(_), none) => true
    (none, some(_)) => false
    (none, none) => pair.first < pair.second
  }

  ordered = if is_in_order { pair } else { pair.swapped() }
  OrderedPair { earlier: ordered.first, later: ordered.second }
}

// Which way round the answer about these two projects is kept.
fn Sheet.key_of(self, pair: Pair) -> Pair {
  swapped = @answers.get(pair.swapped()) else return pair
  as_named = @answers.get(pair) else return pair.swapped()

  // Before wiping took a turn away, two tabs could save both. Then a preference counts before
  // "Too close to call", and otherwise the answer that names the upper row first.
  counts = (as_named == :too_close, pair.first) < (swapped == :too_close, pair.second)
  if counts { pair } else { pair.swapped() }
}

// Her answer about two projects, whichever way round they're named.
pub fn Sheet.answer_to(self, pair: Pair) -> Answer? {
  claim (result is none) == not (@answers.has(pair) or @answers.has(pair.swapped()))
  claim result is none or any kept in [pair, pair.swapped()] {
    @answers.has(kept) and pair.pick(result) == kept.pick(@answers.get(kept))
  }

  if @key_of(pair) == pair { @answers.get(pair) } else { @answers.get(pair.swapped())?.swapped() }
}

// Two projects have one order and one pick, and so one flag at most.
pub proof fn naming_makes_no_difference(sheet: Sheet, pair: Pair) {
  spec swapped = Pair { first: pair.second, second: pair.first }
  claim sheet.in_order(pair) == sheet.in_order(swapped)
  claim pair.pick(sheet.answer_to(pair)) == swapped.pick(sheet.answer_to(swapped))
}

// Each pair that she has answered, in the present order of the morning.
pub fn Sheet.answered_pairs(self) -> List<OrderedPair> {
  claim every pair: OrderedPair {
    result.has(pair)
      == (@in_order(pair.unordered()) == pair and @answer_to(pair.unordered()) is not none)
  }

  @answers.keys().filter(pair => @key_of(pair) == pair).map(pair => @in_order(pair))
}

// These include any that are withdrawn, which still show how she marked through the morning.
pub fn Sheet.finished(self) -> List<Finished> {
  @projects.values().filter_map(project => project.finished())
}

// The finished projects that are still in the running.
pub fn Sheet.contenders(self) -> List<Finished> {
  @projects.values()
    .filter_map(project => if project.is_withdrawn { none } else { project.finished() })
}

// Another project to mark: the first below `after`, or failing that the first from the top.
pub fn Sheet.next_unfinished(self, after: Id?) -> Project? {
  claim if result is some(next) { not next.is_withdrawn and not next.marks.is_finished() }
  claim (result is none) == every id, other in @projects {
    id == after or other.is_withdrawn or other.marks.is_finished()
  }

  others = @projects.values().filter(other => other.id != after and other.needs_marks())
  others.first_where(other => after is some(id) and other.id > id) else others.first()
}

pub fn Sheet.add(edit self, name: Str) -> ignorable Id {
  claim old @next_id <= result < @next_id
  claim (old self).marks_of(result) is none and @marks_of(result) == Marks {}
  claim every other: Id {
    other == result or @marks_of(other) == (old self).marks_of(other)
  }

  id = @next_id
  @next_id += 1
  @projects[id] = Project { id, name }
  id
}

// No project that's added from now on gets an id below this one.
pub fn Sheet.retire_ids_below(edit self, id: Id) { @next_id = max(@next_id, id) }

pub fn Sheet.set_prize_places(edit self, places: PrizePlaces) {
  claim @prize_places == places

  @prize_places = places
}

pub fn Sheet.rename(edit self, id: Id, name: Str) {
  claim every each, was in old @projects {
    @projects.get(each) is some(now)
      and if each == id { now.name == name } else { now.name == was.name }
  }

  // The type's claims would let it add a blank project.
  claim every each: Id { @marks_of(each) == (old self).marks_of(each) }

  edit project = @projects.get(id) else return
  project.name = name
}

pub fn Sheet.set_note(edit self, id: Id, note: Str) {
  claim every each, was in old @projects {
    @projects.get(each) is some(now)
      and if each == id { now.note == note } else { now.note == was.note }
  }

  // The type's claims would let it add a blank project.
  claim every each: Id { @marks_of(each) == (old self).marks_of(each) }

  edit project = @projects.get(id) else return
  project.note = note
}

pub fn Sheet.set_withdrawn(edit self, id: Id, is_withdrawn: Bool) {
  claim every each, was in old @projects {
    @projects.get(each) == if each == id { Project { ..was, is_withdrawn } } else { was }
  }

  // The type's claims would let it reorder these.
  claim identical(@kept_totals, old @kept_totals)

  edit project = @projects.get(id) else return
  project.is_withdrawn = is_withdrawn
}

// The harm: a withdrawal that she takes straight back has cost her something.
pub proof fn bringing_back_restores_the_sheet(sheet: Sheet, id: Id) {
  require not sheet.is_withdrawn(id)

  claim identical(withdrawn_and_back(sheet, id), sheet)
}

// Only the proof above uses this, since a claim can't call a method that edits the sheet.
fn withdrawn_and_back(take sheet: Sheet, id: Id) -> Sheet {
  var changed = sheet
  changed.set_withdrawn(id, true)
  changed.set_withdrawn(id, false)
  changed
}

pub fn Sheet.remove(edit self, id: Id) {
  claim not @projects.has(id)
  claim every other: Id {
    other == id or @marks_of(other) == (old self).marks_of(other)
  }

  claim every pair: Pair {
    pair.has(id) or @answers.get(pair) == (old @answers).get(pair)
  }

  @answers.retain((pair, _) => not pair.has(id))
  @kept_totals.retain((pair, _) => not pair.has(id))
  @projects.retain((other, _) => other != id)
  prove every other: Id {
    other == id or @projects.get(other) == (old @projects).get(other)
  }
}

// This is the only method that changes a mark, and it changes just the one that it's given.
pub fn Sheet.set_mark(edit self, id: Id, criterion: Criterion, mark: Mark?) {
  claim if (old self).marks_of(id) is some(before) {
    @marks_of(id) is some(after) and every each: Criterion {
      after.get(each) == if each == criterion { mark } else { before.get(each) }
    }
  }

  claim every other: Id {
    other == id or @marks_of(other) == (old self).marks_of(other)
  }

  // A change in the order of the morning moves no other project.
  claim every other: Id { other == id or @turn_of(other) == (old self).turn_of(other) }

  // A project with no turn takes one when it gets its last mark, behind all that have one.
  claim if (old self).turn_of(id) is none and @projects.get(id) is some(marked) {
    match marked.turn {
      some(turn) => marked.marks.is_finished() and every _, other in old @projects {
        if other.turn is some(theirs) { theirs < turn }
      }
      none => not marked.marks.is_finished()
    }
  }

  edit project = @projects.get(id) else return

  // Before wiping took a turn away, the page saved a wiped project with its old one. That has to
  // go now, since `turn_of` only hides it while every mark is blank.
  if project.marks.is_blank() { project.turn = none }
  project.marks.set(criterion, mark)
  if project.marks.is_blank() {
    project.turn = none
    @kept_totals.retain((pair, _) => not pair.has(id))
  }

  if project.marks.is_finished() and project.turn is none {
    project.turn = @next_turn
    @next_turn += 1
  }
}

pub fn Sheet.answer(edit self, pair: Pair, answer: Answer) {
  spec given = (old self).answer_to(pair)
  claim identical(@projects, old @projects)
  claim if @projects.has(pair.first) and @projects.has(pair.second) {
    @answer_to(pair) == if answer == :too_close { given else answer } else { answer }
  }

  // The harm: she lowers a flag by preferring neither. She can only change which one she prefers.
  claim if given == :first or given == :second {
    @answer_to(pair) == :first or @answer_to(pair) == :second
  }

  claim every other: Pair {
    other == pair or other == pair.swapped() or @answers.get(other) == (old @answers).get(other)
  }

  // Her first answer about two projects keeps their totals, even if it's "Too close to call".
  claim if given is none {
    @kept_totals.get(@in_order(pair)) == @totals_of(@in_order(pair))
  }

  // A tab that was asleep may still be asking a question that she has answered in another.
  if answer == :too_close and @answer_to(pair) is not none { return }
  if not (@projects.has(pair.first) and @projects.has(pair.second)) { return }
  (ordered, is_new) = (@in_order(pair), @answer_to(pair) is none)
  kept = @key_of(pair)
  @answers[kept] = if kept == pair { answer } else { answer.swapped() }
  if is_new and @totals_of(ordered) is some(totals) { @kept_totals[ordered] = totals }
}
